import ./samples { for_cousin }

test "at a surprise, a hint suggests a safe remark" {
  expect suggest(Talk.new(:with_cousin, for_cousin(), 3), :color(:red)) == :say(:dont_know)
  expect suggest(Talk.new(:surprise, for_cousin(), 3), :color(:red)) == :say(:doesnt_know(:twin))
}

test "a hint says that nothing is safe, but only if a remark is due" {
  talk = Talk.new(:surprise, for_cousin(), 3).after(:dont_know).after(:dont_know)
  expect suggest(talk, :color(:red)) == :listen
  expect suggest(talk.after(:knew_you_didnt), :color(:red)) == :risk(:dont_know)
  expect suggest(talk.after(:know), :color(:red)) == :name_it
}
