test "words are loaded up to the table's last byte, with zeros past it" {
  (record_size, count) = (each(1, 3, 8, 20), each(1, 4, 5, 8, 13))
  offset = each(0, record_size - 1)
  records = List.filled_by(record_size * (count + 1), at => u8(1 + at % 255))

  var words = List.filled(count, u64(7))
  Table { records, record_size, keys: [] }.load_words(1, offset, edit words)

  padded = records + List.filled(8, u8(0))
  expect words == List.filled_by(count, k => padded.load_le64((k + 1) * record_size + offset))
}
