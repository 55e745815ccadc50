// Each verdict, and the lines of a warning.
import server/scenarios
import ./reports { Report, expect_report, with_parser }

test "an unrecognized call in the preview gives CAN'T TELL" with scenarios {
  source = """
    import argparse, glob, subprocess
    parser = argparse.ArgumentParser()
    parser.add_argument("--dry-run", action="store_true")
    dry = parser.parse_args().dry_run
    for photo in glob.glob("card/*.jpg"):
        subprocess.run(["exiftool", photo])
    """
  expect_report(source, Report {
    unrecognized_in_preview: """
      line 6: subprocess.run()
            5  loops  | for photo in glob.glob("card/*.jpg"):
            6  here   | subprocess.run(["exiftool", photo])
      """,
    verdict: :unknown,
  })
}

test "an unrecognized call in just the real run gives MAYBE INCOMPLETE" with scenarios {
  source = """
    import argparse, glob, os
    parser = argparse.ArgumentParser()
    parser.add_argument("--dry-run", action="store_true")
    dry = parser.parse_args().dry_run
    for photo in glob.glob("rejects/*.jpg"):
        print("Would delete", photo)
        if not dry:
            os.remove(photo)
    if not dry:
        os.system("sync")
    """
  expect_report(source, Report {
    in_real_run: "line 8: os.remove() deletes a file or folder",
    unrecognized_in_real_run: """
      line 10: os.system()
            9  is true  | if not dry:
           10  here     | os.system("sync")
      """,
    verdict: :maybe_incomplete,
  })
}

test "a warning counts the other chains of calls that reach its line" with scenarios {
  source = """
    import argparse, os
    parser = argparse.ArgumentParser()
    parser.add_argument("--dry-run", action="store_true")
    dry = parser.parse_args().dry_run
    def remove(path, dry=False):
        print("Would delete", path)
        if not dry:
            os.remove(path)
    remove("a.jpg")
    remove("a.xmp")
    remove("a.cr3", dry)
    """
  expect_report(source, Report {
    in_preview: """
      line 8: os.remove() deletes a file or folder
            9  calls remove  | remove("a.jpg")
            7  is true       | if not dry:
            8  here          | os.remove(path)
        It's also reached by 1 other chain of calls.
      """,
    in_real_run: "line 8: os.remove() deletes a file or folder",
    verdict: :changes_files,
  })
}

test "a change after an error has the handler among its lines" with scenarios {
  source = """
    import argparse, glob, os
    parser = argparse.ArgumentParser()
    parser.add_argument("--dry-run", action="store_true")
    dry = parser.parse_args().dry_run
    for photo in glob.glob("card/*.jpg"):
        try:
            print(photo, os.path.getsize(photo))
        except OSError:
            if photo.endswith("_keep.jpg"):
                continue
            os.remove(photo)
    """
  expect_report(source, Report {
    in_preview: """
      line 11: os.remove() deletes a file or folder
            5  loops           | for photo in glob.glob("card/*.jpg"):
            8  after an error  | except OSError:
            9  may be false    | if photo.endswith("_keep.jpg"):
           11  here            | os.remove(photo)
      """,
    in_real_run: "line 11: os.remove() deletes a file or folder",
    unannounced: """
      line 11: os.remove() deletes a file or folder
            5  loops           | for photo in glob.glob("card/*.jpg"):
            8  after an error  | except OSError:
            9  may be false    | if photo.endswith("_keep.jpg"):
           11  here            | os.remove(photo)
      """,
    verdict: :changes_files,
  })
}

test "an unrecognized call has its lines too, and is never clean" with scenarios {
  source = "import os\nDRY_RUN = True\nif DRY_RUN:\n\tos.system('a')\nelse:\n\tos.system('b')"
  expect_report(source, Report {
    preview: "with DRY_RUN = True",
    unrecognized_in_preview: """
      line 4: os.system()
            3  is true  | if DRY_RUN:
            4  here     | os.system('a')
      """,
    unrecognized_in_real_run: """
      line 6: os.system()
            3  is false  | if DRY_RUN:
            6  here      | os.system('b')
      """,
    verdict: :unknown,
  })
}

test "a preview that saves or trashes photos isn't clean" with scenarios {
  source = """
    from PIL import Image
    from send2trash import send2trash
    for photo in Path("card").glob("*.jpg"):
        print("Would save", photo)
        Image.open(photo).save(photo)
    for reject in Path("rejects").glob("*.jpg"):
        print("Would delete", reject)
        send2trash(reject)
    """
  expect_report(with_parser(source), Report {
    in_preview: """
      line 10: .save() writes a file
            8  loops  | for photo in Path("card").glob("*.jpg"):
           10  here   | Image.open(photo).save(photo)
      line 13: send2trash.send2trash() deletes a file or folder
           11  loops  | for reject in Path("rejects").glob("*.jpg"):
           13  here   | send2trash(reject)
      """,
    in_real_run: """
      line 10: .save() writes a file
      line 13: send2trash.send2trash() deletes a file or folder
      """,
    verdict: :changes_files,
  })
}

test "a setting that may keep its default lets the preview delete" with scenarios {
  source = """
    photos = sorted(Path("card").glob("*.jpg"))
    from dataclasses import dataclass
    @dataclass
    class Settings:
        dry_run: bool = False
        def __init__(self, dry_run):
            if Path("settings.json").exists():
                self.dry_run = dry_run
    settings = Settings(dry)
    for photo in photos:
        print("delete", photo)
        if not settings.dry_run:
            photo.unlink()
    """
  expect_report(with_parser(source, "-n --dry-run"), Report {
    in_preview: """
      line 18: .unlink() deletes a file or folder
           15  loops        | for photo in photos:
           17  may be true  | if not settings.dry_run:
           18  here         | photo.unlink()
      """,
    in_real_run: "line 18: .unlink() deletes a file or folder",
    verdict: :changes_files,
  })
}
