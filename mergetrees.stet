// Builds a hierarchy of any items, cuts it into flat groups, and orders its leaves.

pub module

import ./src/distances

pub type BadDistance = distances.BadDistance
