// Worked reports for a melt whose curve may stop short of a channel's shear.
import server/scenarios { CommandResult }
import ../main { run_on, with_tool }
import ../samples

// The tray's gate runs at 39,931 /s, and the lid's at 32,858 /s.
test "the report ends with a warning if a channel runs beyond the melt's curve" with scenarios {
  (last_shear_per_s, warning) = each(
    (10_000.0, "Melt curve     ends at 10,000 /s, but tray gate runs at 39,931 /s\n"),
    (39_929.5, "Melt curve     ends at 39,930 /s, but tray gate runs at 39,931 /s\n"),
    (40_000.0, ""),
  )
  usual = """
    Tried the only design.

    Channel    Cutter
    sprue        4 mm
    lid gate     1 mm
    tray gate  1.2 mm

    Order  Cavity   Full at
        1  lid     1.2925 s
        2  tray    1.3030 s

    First to last  0.0105 s, within the 0.0124 s goal
    Peak pressure  27.61 MPa, limit 100 MPa
    Waste          0.630 cm3, 4.8% of the shot
    Tolerance      0.0033 s on each time

    """
  file = samples.sheared_file((4.0, 8.4), 1.2, last_shear_per_s)
  with_tool(() => {
    expect run_on(file) == CommandResult { stdout: usual + warning }
  })
}
