import ./helpers { release_named }

fn Node.tell(edit self, action: Action) -> Outcome {
  @obey(Order { to: 0, number: @last_order + 1, action })
}

test "a node only takes a shard that it can read" {
  var node = Node(release_named("3.0"))
  expect node.tell(:store(7, 1, 1)) is :refused and node.shards.is_empty()
  expect node.tell(:store(7, 2, 1)) is :done and node.shards.get(7) == 2
}

test "a node changes release only when it's empty" {
  var node = Node(release_named("1.0"))
  node.preload(0, 1)
  expect node.tell(:install(release_named("2.0"), false)) is :refused
  expect node.tell(:drop(0)) is :done
  expect node.tell(:install(release_named("2.0"), false)) is :done and node.release.name == "2.0"
}

test "a confirmation binds a node until it's withdrawn" {
  var node = Node(release_named("2.0"))
  expect node.tell(:confirm(3)) is :refused
  expect node.tell(:confirm(2)) is :done
  expect node.tell(:install(release_named("1.0"), false)) is :refused
  expect node.tell(:withdraw) is :done
  expect node.tell(:install(release_named("1.0"), false)) is :done
}

test "a node converts only its own shards, to a format that it has confirmed and writes" {
  var node = Node(release_named("2.1"))
  node.preload(0, 1)
  expect node.tell(:convert(0, 2)) is :refused
  expect node.tell(:confirm(2)) is :done
  expect node.tell(:convert(1, 2)) is :refused
  expect node.tell(:convert(0, 2)) is :done and node.shards.get(0) == 2
  expect node.tell(:confirm(1)) is :done
  expect node.tell(:convert(0, 1)) is :refused
}

test "a node doesn't convert to a newer format that it reads but can't write" {
  var node = Node(Release { position: 0, name: "reader", reads: [1, 2], writes: [1] })
  node.preload(0, 1)
  expect node.tell(:confirm(2)) is :done
  expect node.tell(:convert(0, 2)) is :refused
}

test "a late or repeated order does nothing" {
  var node = Node(release_named("1.0"))
  expect node.obey(Order { to: 0, number: 2, action: :store(0, 1, 1) }) is :done
  expect node.obey(Order { to: 0, number: each(1, 2), action: :drop(0) }) is :stale
  expect node.shards.has(0)
}

test "a node never puts a shard back in an older format" {
  var node = Node(release_named("2.0"))
  node.preload(0, 2)
  expect node.tell(:confirm(1)) is :done
  expect node.tell(each(Action.convert(0, 1), :store(0, 1, 1))) is :refused
  expect node.shards.get(0) == 2
}

test "a node replaces a spare copy with one that's as new or newer" {
  var node = Node(release_named("2.0"))
  node.preload(0, 1)
  format: Format = each(1, 2)
  expect node.tell(:store(0, format, 1)) is :done and node.shards.get(0) == format
}

fn on_trial_of(name: Str) -> Node {
  var node = Node(release_named("1.0"))
  expect node.tell(:install(release_named(name), true)) is :done and node.trial is :running
  node
}

test "a node takes no shard and confirms no format unless it has passed its trial" {
  var node = on_trial_of("2.1")
  trial = each(Trial.all)
  match trial {
    :running => {}
    :cleared | :failed => node.end_trial(trial is :cleared)
    :called_off => expect node.tell(:call_off) is :done
  }

  expect node.trial == trial
  expect (node.tell(each(Action.store(0, 1, 1), :confirm(2))) is :done) == (trial is :cleared)
}

test "a failed node still obeys orders, and keeps its result until it installs again" {
  var node = on_trial_of("2.1")
  node.end_trial(false)
  for action in [Action.report, :withdraw, :call_off] { expect node.tell(action) is :done }
  expect node.trial is :failed
  expect node.tell(:install(release_named("1.0"), false)) is :done and node.trial is :cleared
}
