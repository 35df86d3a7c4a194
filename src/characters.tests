test "any letter is sung but a glottal stop or a modifier letter" {
  expect "aeiouāēīōūĀĒĪŌŪâfglmnpstvhkrFGL".chars.all(is_sung)
  expect not "ʻʼꞌꞋˉ'‘’`\u{304}¯1,.!_- ".chars.any(is_sung)
}
