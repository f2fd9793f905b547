import json
import server/scenarios { CommandResult, run_command }
import ./samples { sample_json }

fn with_tool(scene: fn()) {
  scenarios.run(main, autostart: false, files: [("farm.json", sample_json)], scene)
}

const sample_plan = """
  Booked 1 of 1 job. Times are in UTC.

  Crew  Job      Turbine  Climb             Work   Descend  Down   Window closes
  Ada   gearbox  T1       1970-01-01 00:25  00:45  01:45    02:00  03:00

  """

test "a request comes from a file or from standard input" with scenarios {
  with_tool(() => {
    expect run_command("farm.json") == CommandResult { stdout: sample_plan }
    expect run_command("", input: sample_json) == CommandResult { stdout: sample_plan }
    expect run_command("-", input: sample_json) == CommandResult { stdout: sample_plan }
  })
}

test "--json gives each visit's times in full" with scenarios {
  with_tool(() => {
    expect json.parse(run_command("--json farm.json").stdout).json()
      == `{"booked":[{"crew":"Ada","job":"gearbox","turbine":"T1",`
        + `"climb_at":"1970-01-01T00:25:00Z","work_at":"1970-01-01T00:45:00Z",`
        + `"descend_at":"1970-01-01T01:45:00Z","down_at":"1970-01-01T02:00:00Z",`
        + `"window_closes":"1970-01-01T03:00:00Z"}],"left_out":[]}`
  })
}

test "a job that's left out isn't an error" with scenarios {
  with_tool(() => {
    run = run_command("", input: sample_json.replace(`"minutes": 60`, `"minutes": 150`))
    expect run.exit_code == 0 and run.stdout.starts_with("Booked 0 of 1 job.")
  })
}

test "a crew in danger isn't an error" with scenarios {
  with_tool(() => {
    fields = `"now": "1970-01-01T02:50:00Z", `
      + `"promised": [{"job": "gearbox", "crew": "Ada", "climb_at": "1970-01-01T02:00:00Z"}], "site":`
    run = run_command("", input: sample_json.replace(`"site":`, fields))
    expect run.exit_code == 0 and run.stdout.starts_with("IN DANGER:\n- Ada at T1 ")
  })
}

test "a bad request exits with 1, and one that can't be read with 2" with scenarios {
  with_tool(() => {
    expect run_command("", input: sample_json.replace(`"to": "T1"`, `"to": "T7"`))
      == CommandResult {
        exit_code: 1,
        stderr: "windplan: a route names \"T7\", which isn't in site.places\n",
      }

    expect run_command("missing.json") == CommandResult {
      exit_code: 2,
      stderr: "windplan: \"missing.json\": no such file or folder\n",
    }

    expect run_command("--yaml").exit_code == 2
  })
}
