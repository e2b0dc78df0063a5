expect problem_with(usual) is none
expect problem_with(["1", "-1", "(123)", "ω²"]) is none
expect problem_with(["a", "b", "a"]) == :repeated("a")
expect problem_with(["lambda"]) == :too_long("lambda")
expect problem_with(["a·b"]) == :reserved_character("a·b")
expect words_in(" e, a,b  c ") == ["e", "a", "b", "c"]
