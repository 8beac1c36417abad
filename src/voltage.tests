test "a voltage can be written in several ways" {
  expect parse(each("16V", "16v", "16", "16 V", "16 v", "16.00V", "16V0", "0.016kV")) == 160
  expect parse(each("6.3V", "6V3", "6v3", "6.3", "6.3 V")) == 63
  expect parse(each("1kV", "1KV", "1kv", "1k", "1 kV", "1k V", "1 k", "1000")) == 10_000
}

test "a voltage is a whole number of tenths from 0.1 V to 100 kV" {
  expect parse(each("0.1V", ".1", "0V1", "0.0001kV")) == 1
  expect parse(each("100kV", "100000V")) == 1_000_000
  expect parse(each("0", "0V0", "0.05V", "6.35V", "6V35", "100000.1", "100.0001kV")) is none
  expect parse(each("9".repeat(60), "1" + "0".repeat(60))) is none
}

test "what isn't a voltage is refused" {
  expect parse(each("", "V", "kV", ".", "n/a", "250VAC", "16VDC", "16VV", "500mV", "1e3")) is none
  expect parse(each("-16V", "+16V", "1?V", "6,3V", "1 6", "1.2.3")) is none
  expect parse(each("V5", "6 V3", "6V 3", "6.3V3", "6V3V", "6V3k", "1k5", "1kV5")) is none
}

test "a printed voltage reads back the same" (tenths: Voltage) {
  expect parse(in_volts(tenths) + each("", "V", " V")) == tenths
  expect parse("{tenths / 10}V{tenths % 10}") == tenths
}
