# closeout

Compiles telescope scripts with scoped cleanup into a flat sequence of commands, flags and jumps.
