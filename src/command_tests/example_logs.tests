// Logs that several of the tests share, and what they give at a threshold of 5.

pub const hike = "102\n100\n104\n103\n130\n128\n130\n118\n119\n125\n122\n"

pub const hike_report = """
  climb 37
  descent 12
  valley 100 at sample 2
  peak 130 at samples 5-7
  valley 118 at sample 8
  peak 125 at sample 10

  """

pub const named_hike =
  "102 @ Car park\n100\n104\n103 @ Stile\n130\n128 @ Col\n130\n118\n119\n125\n122 @ Hut\n"

pub fn hike_stages(last_stop: Str) -> Text {
  """
    stage 1 samples 1-4 climb 3 descent 0 low 100 high 104: Car park -> Stile
    stage 2 samples 4-6 climb 27 descent 0 low 103 high 130: Stile -> Col
    stage 3 samples 6-11 climb 7 descent 12 low 118 high 130: Col -> {last_stop}

    """
}

// The lowest and highest numbers that fit in 64 bits.
pub const min_64 = "-9223372036854775808"

pub const max_64 = "9223372036854775807"

// A climb of 100 in a log that takes several reads.
pub fn long_hike() -> Text { "0\n".repeat(10_000) + "100\n".repeat(10_000) }

pub const long_hike_report =
  "climb 100\ndescent 0\nvalley 0 at samples 1-10000\npeak 100 at samples 10001-20000\n"
