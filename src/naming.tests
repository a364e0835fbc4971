import ./helpers { command_of }

fn stable(line: Str) -> Text {
  naming = Naming { volatile_options: ["token", "-p"], volatile_words: ["/tmp/job.*"] }
  label(naming.stable(command_of(line)))
}

test stable {
  "c --site 7 --run-id 9f"     => "c --site 7 --run-id *"
  "c --run_id=9f --site=7"     => "c --run_id=* --site=7"
  "c --run-id=9f north"        => "c --run-id=* north"
  "c --pid --site 7"           => "c --pid --site 7"
  "c --pid"                    => "c --pid"
  "c pid 7"                    => "c pid 7"
  "c --token abc -p 80"        => "c --token * -p *"
  "c /tmp/job.x81 /tmp/a.conf" => "c /tmp/job.* /tmp/a.conf"
  "c --serial 1900123456"      => "c --serial 1900123456"
}

test "a pattern ignores a program by its file's name or its whole command" {
  naming = Naming { ignored: ["sleep", "curl *health*"] }
  expect naming.ignores(command_of("sleep 5")) and naming.ignores(command_of("/bin/sleep 5"))
  expect naming.ignores(command_of("curl -s localhost/healthz"))
  expect not naming.ignores(command_of("collector sleep"))
    and not naming.ignores(command_of("curl x"))
}

type Word = shell | script | mark

table word_of(word: Word) -> Str {
  :shell  => "/bin/bash"
  :script => "./sub"
  :mark   => "(fork)"
}

test "a pattern for forks ignores just the forks that its start does, and any other ignores both" (
  first: Word,
  rest: List<Word>,
) {
  words = ([first] + rest).map(word => copy word_of(word))
  (worker, fork) = (Command { words }, Command { words, is_fork: true })
  (pattern, is_match) = each(
    (copy "*", true),
    (copy "bash", first is :shell),
    (copy "*(fork)", first is :mark or rest.last() == :mark),
    (copy "/bin/bash ./sub", first is :shell and rest == [:script]),
  )

  for_forks = Naming { ignored: ["{pattern} (fork)"] }
  expect for_forks.ignores(fork) == is_match and not for_forks.ignores(worker)

  for_both = Naming { ignored: [pattern] }
  expect for_both.ignores(fork) == is_match and for_both.ignores(worker) == is_match
}

test "a label shows where the words end, and what's a fork" {
  expect label(Command { words: ["sh", "-c", "exit 1", ""], is_fork: true })
    == "sh -c 'exit 1' '' (fork)"
}

type Piece = letter | space | quote | double_quote | mark | next_word

table spelling(piece: Piece) -> Str {
  :letter       => "a"
  :space        => " "
  :quote        => "'"
  :double_quote => "\""
  :mark         => "(fork)"
  :next_word    => "\n"
}

test "no two short commands have one label" {
  var texts: List<Text> = [""], labels = Set<Text>()
  for length in 0..=4 {
    for text in texts {
      words = text.split('\n').map(word => copy word)
      for is_fork in [false, true] { expect labels.add(label(Command { words, is_fork })) }
    }

    if length < 4 {
      texts = texts.flat_map(text => Piece.all.map(piece => text + spelling(piece)))
    }
  }
}
