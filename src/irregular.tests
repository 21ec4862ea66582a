// README.md gives these limits too, so it has to change if one of these does.
test Irregular.message {
  :statement(3, :not_a_short_sum) => "line 3: a register here isn't a sum of at most 64 loop counts and random choices"
  :wide_access                    => "an access spans more than 16 records"
  :deep_nesting                   => "blocks nest more than about 30 deep"
  :too_much_work                  => "the program could run more than 2^48 statements, counting each byte that's accessed as one"
  :long_window                    => "the window is over 1,024"
  :many_scattered_arrays          => "more than 64 arrays are visited at random"
}
