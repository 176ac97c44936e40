# thinmend

Rebuilds a simulated thin pool's damaged address maps from the tree nodes that survive.
