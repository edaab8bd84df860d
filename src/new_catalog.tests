test "a new catalog is a JSON object, in the old order" {
  expect to_json([]) == "\{}\n"
  expect to_json([Message { key: "b\u{4}", text: "\"é\"" }, Message { key: "a", text: "x" }]) == """
    \{
      "b\\u0004": "\\"é\\"",
      "a": "x"
    }

    """
}
