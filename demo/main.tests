import system { FakeEnv, FakeLog, FakeStdout }

fn output_for(take arguments: List<Text>) -> Text {
  var stdout = FakeStdout.new()
  code = with Console = edit stdout, Log = FakeLog.new(), Env = FakeEnv { arguments } { main() }
  expect code == 0
  stdout.out.utf8_lossy()
}

test "a client gets what it asks for" {
  expect output_for(["id,author(name),comments(*,-email)"]) == """
    200 id,author(name),comments(text,replies(text))
      id = 7
      author.name = Ann
      comments.text = Very useful.
      comments.replies.text = Thanks!
      \{"id":7,"author":\{"name":"Ann"},"comments":[\{"text":"Very useful.","replies":[\{"text":"Thanks!"}]}]}

    """
}

test "no client gets the author's address" {
  expect not output_for([each("author.email", "**", "@card,author(*)")]).contains("ann@")
}

test "a client is told where its mistake is" {
  expect output_for(["id,author(nmae)"]) == "400 column 11: User has no field 'nmae'\n"
}
