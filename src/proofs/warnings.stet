// Why it's enough to measure the choices that end at a changed type.
part of warnings

spec fn is_among(
  layouts: [Layout],
  choices: [Choice],
  declared: [Layout],
  advised: [Layout],
) -> Bool {
  layouts == declared
    or layouts == advised
    or any choice in choices { choice.outcome(declared, advised) == layouts }
}

proof fn no_choice_is_left_out(
  choice: Choice,
  choices: [Choice],
  changed: [Size],
  declared: [Layout],
  advised: [Layout],
) {
  require declared.size == advised.size, changed.size >= 2
  require every at in changed { at < declared.size }
  require every at in 0..declared.size { advised[at] == declared[at] or changed.has(at) }
  require every j in 0..changed.size {
    every i in 0..j { changed[i] < changed[j] }
  }

  require choices.size == 2 * changed.size - 2
  require every i, at in changed { choices[i] == :only(at) }
  require every i in 1..changed.size - 1 { choices[changed.size + i - 1] == :up_to(changed[i]) }
  claim is_among(choice.outcome(declared, advised), choices, declared, advised)

  layouts = choice.outcome(declared, advised)
  match choice {
    :only(at) => if changed.find(at) is some(i) {
      prove choice == choices[i]
    } else {
      prove layouts == declared
    }
    :up_to(at) => {
      // The first few types include none of the changed ones, one, several or all.
      count = changed.find_where(each => each > at) else changed.size
      if count == 0 {
        prove layouts == declared  // That does no harm.
      } else if count == 1 {
        prove layouts == choices[0].outcome(declared, advised)
      } else if count < changed.size {
        prove layouts == choices[changed.size + count - 2].outcome(declared, advised)
      } else {
        prove layouts == advised  // Nor does all of the advice.
      }
    }
  }
}
