// Trainees' searches for the break.
import test_tabs { BrowserTab }
import server/scenarios { TestClient }
import ../exercises
import ../fieldwork
import ./users { joined }

// Tests these points in order, and then names a stretch if one is given.
pub fn work(trainee: TestClient, id: Str, points: [Size], named: Size? = none) {
  for point in points { trainee.send(Server.fieldwork.test_point(id, point)) }
  if named is some(stretch) { trainee.send(Server.fieldwork.diagnose(id, stretch)) }
}

// Six trainees work on Mill Lane. Returns Ann and Bob.
pub fn work_as_a_class(id: Str) -> (TestClient, TestClient) {
  (ann, bob) = (joined("ann"), joined("bob"))
  work(ann, id, [3, 1, 2], named: 3)
  work(bob, id, [3, 2], named: 3)
  work(joined("cy"), id, [3, 0, 1, 2], named: 3)
  work(joined("di"), id, [2, 0, 3, 4], named: 3)
  work(joined("ed"), id, [2], named: 3)
  work(joined("flo"), id, [0], named: 1)
  (ann, bob)
}

pub fn test_on_page(tab: BrowserTab, point: Str) {
  tab.click("Test {point}")
  tab.click("Clip on and listen")
}

pub fn expect_no_work(client: TestClient, id: Str, reason: Str) {
  expect work(client, id, [0]) fails e and e.message.contains(reason)
  expect work(client, id, [], named: 0) fails e and e.message.contains(reason)
}

pub fn readings_of(trainee: TestClient, id: Str) -> List<(Int, Bool)> {
  :working(job) = trainee.send(Server.exercises.show(id)) else panic("they've finished")
  job.readings.map(reading => (Int(reading.point), reading.has_tone))
}
