# Notes

## Open questions about the spec
- **What do the files look like?** The spec gives no formats. Entries follow Chromium's and WebKit's
  TestExpectations, and the other two files are plain lists. README.md describes all three.
- **Does a narrower condition make an entry more specific?** Taken as no, since the spec gives
  precedence only to paths. So `[ Mac ] a.html [ Pass ]` conflicts with `a.html [ Failure ]`.
- **What's expected of a test where entries conflict?** The checker picks no winner. It calls neither
  line redundant, and doesn't count the test as skipped on that machine.
- **Is a test that one line skips everywhere a finding?** The spec speaks both of "tests that no
  machine ever runs" and of "separate skips". A skip with no condition is taken as deliberate, and is
  listed only on request. Every other test that no machine runs is reported.
- **Is a line redundant if it would change nothing only after another was removed?** Taken as no,
  since someone may remove just some of the reported lines. The next run reports it.

## Rules that must always hold
1. Removing the lines reported as redundant, all together or just some, leaves every test's
   expectation unchanged on every machine.
2. Two entries are reported as conflicting exactly when they have the same path, which still has a
   test, expect different things and match the same real machine. That machine is named.
3. An entry is reported as vanished exactly when no test in the inventory is at or under its path.
4. A test that some machine runs is never reported as never run, and one that separate skips have
   disabled everywhere always is.
5. A mistyped line is refused, with its place. It's never passed over, or called redundant.

## Other rules that a user would notice
