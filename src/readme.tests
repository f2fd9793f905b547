// The README's demo.
import ./input { read_request }
import ./planner { plan }
import ./report { Report }

const readme: [u8] = embed "../README.md"
const demo: [u8] = embed "../demo/farm.json"

test "the demo prints what the README shows" {
  request = read_request(demo)
  expect readme.contains(Report(request, plan(request)).as_text())
}
