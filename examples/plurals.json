{
  "ar": {
    "zero": "n = 0",
    "one": "n = 1",
    "two": "n = 2",
    "few": "n % 100 = 3..10",
    "many": "n % 100 = 11..99"
  },
  "en": { "one": "i = 1 and v = 0" },
  "fr": {
    "one": "i = 0,1",
    "many": "e = 0 and i != 0 and i % 1000000 = 0 and v = 0 or e != 0..5"
  },
  "ja": {},
  "lv": {
    "zero": "n % 10 = 0 or n % 100 = 11..19",
    "one": "n % 10 = 1 and n % 100 != 11"
  },
  "ru": {
    "one": "v = 0 and i % 10 = 1 and i % 100 != 11",
    "few": "v = 0 and i % 10 = 2..4 and i % 100 != 12..14",
    "many": "v = 0 and i % 10 = 0 or v = 0 and i % 10 = 5..9 or v = 0 and i % 100 = 11..14"
  }
}
