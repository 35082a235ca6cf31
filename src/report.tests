import ./takes

fn report(description: Str) -> Text {
  text(Replay(takes.parse(description)), 2ms, lists_frames: true)
}

expect report("lens reset at 1s by 1ms").contains("299+300 across reset")
expect report("lens dropout at 1s for 1s").contains("299+400 across dropout")
expect report("lens dropout at 9s for 1s").contains("never  never\n")
