import ./spellings { glottal_stops }

test "any letter is sung but a glottal stop or a modifier letter" {
  expect "aeiouāēīōūĀĒĪŌŪâfglmnpstvhkrFGL".chars.all(is_sung)
  expect not each(glottal_stops).chars.any(is_sung)
  expect not "ˉ\u{304}¯1,.!_- ".chars.any(is_sung)
}
