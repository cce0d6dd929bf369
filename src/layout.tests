fn with_queue(queue: Str) -> Layout {
  parse(
    `{"counters": "raw", "stages": [{"name": "hourly", "results": "out/hourly", "markers": "done", `
      + `"queue": `
      + json.quote(queue)
      + `}]}`
  )
}

fn complaint(queue: Str) -> Text {
  _ = with_queue(queue) catch e { return "{e}" }
  "none"
}

test "a path's folder says what it is" {
  layout = with_queue("queue")
  expect layout.is_counter("raw/07/a") and not layout.is_counter("rawer/a")
  expect layout.maker_of("out/hourly/07/h") == 0
  expect not layout.can_be_input(each("raw", "queue/a", "out/h", "out/hourly/h.note.json"))
}

test "markers and queue entries mirror their files' paths" {
  stage = with_queue("queue").stages[0]
  expect stage.marker_of("out/hourly/07/h.csv") == "done/07/h.csv.done"
  expect stage.queue_entry_of("raw/07/a.xml") == "queue/raw/07/a.xml"
}

test "folders can't overlap" {
  expect complaint("raw") == "pipeline.json: the folders raw and raw overlap"
  expect complaint(each("out", "out/hourly/queue")).ends_with("overlap")
  expect complaint("out/hourly-queue") == "none"
}

test "a folder can't be outside the pipeline, hidden or spelled in two ways" {
  expect complaint(each("", "/q", "../q", "./q", "q/", "q//r", ".recall"))
    .contains("must be a relative path")
}
