# closeout

Compiles telescope scripts with scoped cleanup into a flat sequence of commands, flags and jumps.
So far, it only checks a script.
