// Finding the switch, and checking it under each of its names.
import server/scenarios
import ../main { refusal, run_on }
import ./reports { Report, expect_report }

test "a constant may be the switch" with scenarios {
  source = """
    import os
    DRY_RUN = True
    for name in os.listdir():
        print("Would rename", name, "to", name.lower())
        if not DRY_RUN:
            os.rename(name, name.lower())
    """
  expect_report(source, Report {
    preview: "with DRY_RUN = True",
    in_real_run: "line 6: os.rename() renames or moves a file",
    verdict: :clean,
  })
}

test "a constant may turn the real run on, but only if it's named" with scenarios {
  source = """
    import os
    LIVE = False
    for name in os.listdir():
        print("Would rename", name, "to", name.lower())
        if LIVE:
            os.rename(name, name.lower())
    """
  report = Report {
    preview: "with LIVE = False",
    in_real_run: "line 6: os.rename() renames or moves a file",
    verdict: :clean,
  }

  expect_report(source, report, "--apply LIVE")
  expect run_on(source)
    == refusal("tidy.py: no preview option was found, so name it with --preview or --apply")
}
