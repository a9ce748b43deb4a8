import tasks
import ./platdeed { Recorder }

with platdeed

test "the stand-in serves a parcel's chain of title" {
  :found(chain) = Recorder.search("12-A") else panic("12-A is in the sample county")
  expect chain.map(deed => "{deed.grantor} to {deed.grantee}")
    == ["Alder to Birch", "Birch to Dunn"]
  expect Recorder.search("99-Z") is :missing
}

test "a lost page is missing, and the rest of its deed isn't" {
  Recorder.lose_page("D-1953-087", 1)
  expect Recorder.fetch("D-1953-087", 1) is :missing
  expect Recorder.fetch("D-1953-087", 2) is :found(page) and page.number == 2
}

test "a slow search answers in the end, unless its caller gives up" {
  Recorder.slow_search("12-A", 10m)
  start = Clock.now()
  expect Recorder.search("12-A") is :found(_)
  expect Clock.now() - start >= 10m
  expect tasks.within(1m, () => Recorder.search("12-A")) is :cut_short(:timed_out)
}
