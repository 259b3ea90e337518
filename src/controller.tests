import ./samples

test "120 and 60 stand for their rows, which can come in any order" {
  expect Controller.read("120") == Controller.read("001:bg,010:gy,011:by,100:yb,101:yg,110:gb")
  expect Controller.read("60") == Controller.read("011:bg,001:by,000:gy,100:gb,110:yb,111:yg")
  expect Controller.read("120")?.rows[0b101] == PinPair { high: :yellow, low: :green }
  expect Controller.read("60")?.rows[0b011] == PinPair { high: :blue, low: :green }
}

test "a table with its pins swapped about is read as it's written" {
  for sheet in samples.data_sheets() {
    found = Controller.read(sheet) else panic("{sheet} was refused")
    expect "{found}" == sheet.split(',').list().sorted().join(",")
  }
}

test "swapping the coils of two rows never gives another table" {
  for sheet in samples.data_sheets() {
    for i in 0..6 {
      for j in 0..i {
        var bytes = copy sheet.bytes
        for letter in 4..6 { bytes.swap(7 * i + letter, 7 * j + letter) }
        expect Controller.read(bytes.utf8_lossy()) is none
      }
    }
  }
}

test "a text that isn't 120, 60 or one of their tables is refused" {
  text = each(
    "",
    "90",
    "060",
    "+60",
    "120°",
    "101:yg,100:yb,110:gb,010:gy,011:by",
    "101:yg,100:yb,110:gb,010:gy,011:by,001:bg,",
    "101:yg,100:yb,110:gb,010:gy,011:by,001:bg,001:bg",
    "101:yg,100:yb,110:gb,010:gy,011:by,001:bg,000:yg",
    "101:yb,100:yb,110:gb,010:gy,011:by,001:bg,101:yg",
    "101:yg, 100:yb,110:gb,010:gy,011:by,001:bg",
    "101:YG,100:YB,110:GB,010:GY,011:BY,001:BG",
    "101:yy,100:yb,110:gb,010:gy,011:by,001:bg",
    "101:yr,100:yb,110:gb,010:gy,011:by,001:bg",
    "101=yg,100:yb,110:gb,010:gy,011:by,001:bg",
    "101:yg,100:yb,110:gb,002:gy,011:by,001:bg",
    "101:yg,100:yb,110:gb,+10:gy,011:by,001:bg",
    "101:yg,100:yb,110:gb,10:gy,011:by,001:bg",
    "101:yg,100:yb,110:gb,0é:gy,011:by,001:bg",
  )

  expect Controller.read(text) is none
}
