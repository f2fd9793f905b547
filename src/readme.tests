// The README's demo.
import ./input { read_request }
import ./layout { as_text }
import ./planner { plan }
import ./report { Report }

const readme: [u8] = embed "../README.md"
const demo: [u8] = embed "../demo/farm.json"

test "the demo prints what the README shows" {
  request = read_request(demo)
  expect readme.contains(as_text(Report(request, plan(request))))
}

test "the demo's replan begins as the README shows" {
  (_, some(rest)) = readme.cut_bytes("```json\n") else panic("the README has the lines to add")
  request = read_request(concat([demo[..1], rest.cut_bytes("```").0, demo[1..]]))
  expect readme.contains(as_text(Report(request, plan(request))).cut_text("\nLeft out:").0)
}

test "the demo's replan with a margin has the line that the README shows" {
  (_, some(replan)) = readme.cut_bytes("```json\n") else panic("the README has the lines to add")
  (_, some(margin)) = replan.cut_bytes("```json\n") else panic("the README has the margin to add")
  fields = concat([margin.cut_bytes("```").0, replan.cut_bytes("```").0])
  request = read_request(concat([demo[..1], fields, demo[1..]]))
  line = as_text(Report(request, plan(request))).lines()[1]
  expect line.contains("with 15 min to spare") and readme.contains(line)
}
