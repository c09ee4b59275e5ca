# mergetrees

A Stet package that builds a hierarchy of any items by complete, average or Ward linkage, cuts it
into flat groups, and orders its leaves.
