import ./helpers { cluster_of, empty_journal, release_named }
import ./node { Order }

fn install(number: Int) -> Message {
  :order(Order { to: 0, number, action: :install(release_named("2.0"), false) })
}

test "a machine does one slow job at a time, and still answers quick or old orders" {
  var machine = Machine(0)
  disk = Node(release_named("1.0"))
  expect machine.admit(7, install(1), disk, 10) is :started
  expect machine.admit(8, install(2), disk, 11) is :dropped
  expect machine.admit(9, install(0), disk, 11) is :handle_now
  expect machine.admit(9, :order(Order { to: 0, number: 2, action: :report }), disk, 11)
    is :handle_now
  expect machine.finish_job(15) is none and machine.finish_job(16) == 7
  expect machine.finish_job(17) is none
}

test "a power cut throws away the job and its order" {
  var cluster = cluster_of(["1.0", "1.0"], [1])
  var machine = Machine(0), journal = empty_journal()
  expect cluster.issue(0, :install(release_named("2.0"), false))
  expect machine.admit(0, cluster.in_flight[0], Node(release_named("1.0")), 0) is :started
  for is_on in [false, true] { machine.set_power(is_on, edit cluster, edit journal) }
  expect machine.finish_job(100) is none and cluster.in_flight.is_empty()
}
