import ./helpers { code_of }

test "a logical line may span several lines of the file, and leaves out its indent" {
  code = code_of(["if a:\n  f(\n    1)\nb\n"])
  expect code.lines.map(line => (line.start, line.end)) == [(0, 4), (5, 10), (11, 13)]
  expect code.words_in(0, 3) == 8 and code.words_in(1, 1) == 4
}

test "the same text has the same spelling in every file" {
  code = code_of(["a", "b, a"])
  expect code.tokens.map(token => code.texts[token.spelling]) == ["a", "", "b", ",", "a", ""]
  expect code.tokens[0] == code.tokens[4] and code.tokens[0] != code.tokens[2]
}

test "a token belongs to its own file, and never to an empty one" {
  code = code_of(["", "a", "", "", "b", ""])
  expect List.filled_by(4, token => code.file_of(token)) == [1, 1, 4, 4]
}

test "a passage can't run on into the next file" {
  expect code_of(["a\nb", "", "c"]).lines.map(line => line.limit) == [2, 2, 3]
}

test "a passage can't run out of one definition and into another" {
  source = """
    class A:
      def f():
        pass
      @cached
      def g():
        pass
    x = 1
    async def h():
      pass
    """

  expect code_of([source]).lines.map(line => line.limit) == [9, 7, 3, 7, 7, 7, 9, 9, 9]
}

test "every kind of definition stops a passage, and other blocks don't" {
  head = each("class A:", "class A: pass", "def f():", "def f(): pass", "async def f():", "@cached")
  expect code_of(["if a:\n  b\n{head}\nc"]).lines[1].limit == 2
  expect code_of(["if a:\n  b\n{each("else:", "async for a in b:", "async")}\nc"]).lines[1].limit
    == 4
}

test "a passage can't end with the head of a class, unless its body is on that line" {
  expect code_of(["class A(B):\n  class C: pass"]).lines.map(line => line.can_end) == [false, true]
}

test "a passage can end with a lone name or keyword, or with more than a literal" {
  expect code_of([each("a", "pass", "...", "'a'.b()", "1 + 1")]).lines[0].can_end
}

test "a line with nothing but a backslash isn't a statement" {
  expect code_of(["a\n\\\n\nb"]).lines.map(line => line.words) == [1, 1]
}

test "a passage can't end with the head of a definition" {
  source = """
    @cached
    async def f():
      'Does little.'
      async with a:
        def g(): pass
    """

  expect code_of([source]).lines.map(line => line.can_end) == [false, false, false, true, true]
}
