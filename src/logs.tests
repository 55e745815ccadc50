import ./outcomes { is_clean }

// Whether a deletion is announced by a line that follows the setup.
fn is_logged(setup: Str, call: Str) -> Bool {
  source = "import logging\n{setup}\n{call}('Would delete %s', p)\ndry or p.unlink()"
  is_clean(source)
}

test "a message that logging hides announces nothing" {
  (setup, call) = each(
    ("logging.basicConfig(level=logging.WARNING)", "logging.info"),
    ("logging.basicConfig(level='ERROR')", "logging.warning"),
    ("log = logging.getLogger(__name__); log.setLevel(logging.INFO)", "log.info"),
    ("logging.info('Starting'); logging.basicConfig(level=logging.INFO)", "logging.info"),
  )
  expect not is_logged(setup, call)
}
