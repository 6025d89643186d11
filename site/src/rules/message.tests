const first: Message = [:plain("TWO"), :plain("DAMP"), :plain("MICE")]
const swapped: Message = [:plain("TWO"), :plain("DAMP"), :wild("YETIS")]
const shortened: Message = [:plain("TWO"), :dropped, :wild("YETIS")]

expect spell(shortened) == "TWO YETIS"
expect differences(first, shortened) == [1, 2]

test "a relay may copy a message, swap a word or drop one" {
  expect can_relay(first, first)
  expect can_relay(first, swapped)
  expect can_relay(swapped, shortened)
}

test "a relay can't change two words" { expect not can_relay(first, shortened) }

test "a change is never undone or changed again" {
  expect not can_relay(swapped, first)
  expect not can_relay(shortened, swapped)
  expect not can_relay(swapped, [:plain("TWO"), :plain("DAMP"), :wild("GHOSTS")])
  expect not can_relay(swapped, [:plain("TWO"), :plain("DAMP"), :dropped])
}

test "a relay can't add a word" { expect not can_relay(first, first + [:wild("SANG")]) }
