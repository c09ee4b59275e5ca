// Why Ward's formula is still accurate once it's scaled. None of this is compiled.

part of linkage

proof fn ward_is_accurate(near: F64, far: F64, apart: F64, i: F64, j: F64, k: F64) {
  require 0.0 <= apart <= near <= far, min_moderate_distance <= far <= max_moderate_distance
  require 1.0 <= i <= 1e9, 1.0 <= j <= 1e9, 1.0 <= k <= 1e9

  spec weighted =
    (j + k) + (i + k) * (near / far) * (near / far) - k * (apart / far) * (apart / far)
  spec fraction = weighted / (i + j + k)
  spec found = far * fraction.sqrt()

  claim is_ward_root(if found > near { found } else { near }, near, far, apart, i, j, k)

  squared = ((i + k) * near * near + (j + k) * far * far - k * apart * apart) / (i + j + k)
  prove weighted >= 0.5
  prove 0.0 <= fraction <= 3.0
  prove found >= 0.0
  prove (far * far * fraction - squared).abs() <= far * far * 2e-14
  prove (found * found - far * far * fraction).abs() <= far * far * 2e-14
  prove (found * found - squared).abs() <= far * far * 5e-14
  prove near * near - squared <= far * far * 2e-14
  if found <= near { prove found * found <= near * near }
}
