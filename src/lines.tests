fn texts(input: Str) -> List<Text> { split(input).map(line => line.utf8_lossy()) }

expect texts("") == [""]
expect texts("a\r\n\n\rb\u{2028}") == ["a", "", "", "b", ""]
