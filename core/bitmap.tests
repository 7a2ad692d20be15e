type Step = add(Member) | remove(Member)

test "a bitmap agrees with a list of flags" (steps: List<Step>) {
  var bitmap = Bitmap(), flags = [false; 128]
  for step in steps {
    match step {
      :add(member) => {
        bitmap.add(member)
        flags[member] = true
      }
      :remove(member) => {
        bitmap.remove(member)
        flags[member] = false
      }
    }
  }

  for member in 0..128 { expect bitmap.has(u8(member)) == flags[member] }
  expect (copy bitmap).list() == List.filled_by(128, i => u8(i)).filter(member => flags[member])
}

test "only the bytes that have members are written" {
  var bitmap = Bitmap(), out = List<u8>()
  for member in [u8(60), 63, 64, 127] { bitmap.add(member) }
  bitmap.write(edit out)
  expect out == [0b1000_0000, 0b1000_0001, 0b1001_0000, 0b0000_0001, 0b1000_0000]
}

test "a bitmap reads back as it was written" (bitmap: Bitmap) {
  var out = List<u8>()
  bitmap.write(edit out)
  var input = cursor.new(out)
  expect read(edit input) == bitmap
  expect input.is_at_end()
}
