// README's examples, run as they're shown there.
import server/scenarios { run_command }
import ./main { with_tool }
import ./samples { corn_example, years_example }

test "README's example" with scenarios {
  with_tool(() => {
    expect run_command("- --grain 4.50 --fertilizer 0.55", input: corn_example).stderr == """
      Apply 155 lb/ac, nearly best 144 to 167 lb/ac
      Best rate: 126 to 179 lb/ac, depending on the shape
      All three shapes fit about equally well. No rate is nearly best under all of them.
        Smooth hump: best 179 lb/ac, nearly best 169 to 189 lb/ac
        Line that levels off: best 126 lb/ac, nearly best 125 to 127 lb/ac
        Curve that levels off: best 162 lb/ac, nearly best 153 to 171 lb/ac
      Grain at $4.50/bu, fertilizer at $0.55/lb. Nearly best means within $1.00/ac of the best profit.

      """
  })
}

test "README's example of several years" with scenarios {
  with_tool(() => {
    options = "--by year --usual 200 --grain 4.50 --fertilizer 0.55"
    expect run_command("- {options}", input: years_example).stderr == """
      Apply 162 lb/ac, nearly best 151 to 174 lb/ac
      Your usual 200 lb/ac gives up $9.82/ac.
      Trial 2024: the rate to apply gives up $15.24/ac.
        Best rate: 207 lb/ac
        Two shapes fit about equally well. Nearly best under both: 196 to 219 lb/ac.
          Smooth hump: best 207 lb/ac, nearly best 196 to 219 lb/ac
          Line that levels off: fits clearly worse
          Curve that levels off: best 207 lb/ac, nearly best 196 to 219 lb/ac
      Trial 2025: the rate to apply gives up $16.74/ac.
        Best rate: 111 to 124 lb/ac, depending on the shape
        Two shapes fit about equally well. Nearly best under both: 114 to 120 lb/ac.
          Smooth hump: best 124 lb/ac, nearly best 114 to 134 lb/ac
          Line that levels off: fits clearly worse
          Curve that levels off: best 111 lb/ac, nearly best 102 to 120 lb/ac
      Trial 2026: the rate to apply gives up $0.04/ac.
        Best rate: 160 lb/ac
        One shape fits clearly better than the others.
          Smooth hump: fits clearly worse
          Line that levels off: fits clearly worse
          Curve that levels off: best 160 lb/ac, nearly best 150 to 170 lb/ac
      Grain at $4.50/bu, fertilizer at $0.55/lb. Nearly best means within $1.00/ac of the best profit.

      """
  })
}

test "README's example of a step" with scenarios {
  with_tool(() => {
    expect run_command("- --step 25 --grain 4.50 --fertilizer 0.55", input: corn_example).stderr
        .lines()[..2]
      == [
        "Apply 155 lb/ac, nearly best 144 to 167 lb/ac",
        "Set the applicator to 150 lb/ac, which gives up $0.20/ac.",
      ]
  })
}
