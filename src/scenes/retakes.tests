// Which pictures cost a retake, going by their overlaps.
import server/scenarios
import ../fixtures { at, noise, photograph, tissue }
import ../main { with_machine }
import ../messages { cut, retake, stuck, waiting }
import ../record { SeamOutcome }
import ./rig { exchange, expect_whole_square, record_text, saved_record, start_worker }
import ./samples { Sample, corners, shoot_sample, small, square }
import ./shots {
  Flaw, expect_true_positions, fine_picture, middle, others, shoot, shoot_around, shoot_flawed,
  shoot_well, spots, true_position,
}

const whole_layer_retaken: List<Text> = spots.map(spot => retake(1, spot))

test "a bad tile is retaken before the cut, and only its new picture counts" with scenarios {
  flaw = each(Flaw.all)
  with_machine(() => {
    process = start_worker()
    expect exchange(process, shoot_flawed(flaw)) == [retake(1, middle)]
    expect record_text(1) is none
    expect exchange(process, shoot_well(1, [middle], 2)) == [cut(1)]
    expect_true_positions(1)
    expect saved_record(1).tiles[1].file == "0-1-2.pgm"
  })
}

test "good pictures of 16 bits cost no retake" with scenarios {
  column = small(2, 1)
  with_machine(() => {
    input = column.grid.spots().flat_map(spot => {
      var picture = copy "P5\n# sixteen bits\n40 40\n65535\n".bytes
      for gray in Sample.wide.picture(spot).last_items(40 * 40) { picture.extend([gray, 65]) }
      shoot(1, spot, 1, picture)
    })

    expect column.run("", input).transcript() == (0, [waiting(1, column.grid.spots()), cut(1)])
  })
}

test "--tolerance decides whether a drifting tile is retaken" with scenarios {
  (tolerance, expected) = each((3, retake(1, middle)), (5, cut(1)))
  with_machine(() => {
    expect exchange(start_worker("--tolerance {tolerance}"), shoot_flawed(:drifting)) == [expected]
  })
}

test "--max-shift decides whether tiles that are 4 pixels off fit" with scenarios {
  (max_shift, is_cut) = each((3, false), (4, true))
  with_machine(() => {
    sent = exchange(start_worker("--max-shift {max_shift}"), shoot_well(1, spots))
    expect (sent == [cut(1)]) == is_cut and sent.any(line => line.contains("retake")) != is_cut
  })
}

test "a layer that's too faint for --min-contrast is retaken whole" with scenarios {
  with_machine(() => {
    expect exchange(start_worker("--min-contrast 100"), shoot_well(1, spots)) == whole_layer_retaken
  })
}

test "a seam below --min-score isn't recorded as a match" with scenarios {
  (min_score, outcome) = each(("0.5", SeamOutcome.matched), ("0.99", SeamOutcome.featureless))
  (left, top) = true_position(middle)
  noisy = photograph((x, y) => tissue(1, left + x, top + y) + noise(1001, x, y) / 4)
  with_machine(() => {
    process = start_worker("--min-score {min_score}")
    var reply = exchange(process, shoot_around(noisy))
    if outcome is :featureless {
      expect reply == [retake(1, middle)]  // The tile matches nothing, so it gets a second look.
      reply = exchange(process, shoot(1, middle, 2, noisy))
    }

    expect reply == [cut(1)]
    expect saved_record(1).seams[0].outcome == outcome
  })
}

test "a layer with the beam off isn't cut because two stray bright pixels line up" with scenarios {
  with_machine(() => {
    lines = spots.flat_map(spot => {
      hit = if spot == at(0, 0) { (60, 20) } else if spot == middle { (14, 22) } else { (-1, -1) }
      shoot(1, spot, 1, photograph((x, y) => if (x, y) == hit { 255 } else { 0 }))
    })

    expect exchange(start_worker(), lines) == whole_layer_retaken
  })
}

// A detector's hum makes slanting stripes, from gray level 40 to this one.
fn hum(brightest: Int) -> List<u8> {
  photograph((x, y) => if (x + y) % 16 < 8 { 40 } else { brightest })
}

test "a tile that shows only the detector's hum is retaken" with scenarios {
  with_machine(() => {
    expect exchange(start_worker(), shoot_around(hum(46))) == [retake(1, middle)]
  })
}

test "a bad tile in very fine tissue is retaken, and not its neighbors" with scenarios {
  with_machine(() => {
    lines = spots.flat_map(spot => {
      shoot(1, spot, 1, if spot == middle { hum(100) } else { fine_picture(spot) })
    })

    expect exchange(start_worker(), lines) == [retake(1, middle)]
  })
}

test "a layer that shows only the detector's pattern is retaken whole, or else stuck"
    with scenarios {
  max_retakes = each(2, 0)
  expected: List<Text> = if max_retakes > 0 {
    corners.map(spot => retake(1, spot))
  } else {
    [stuck(1, corners)]
  }

  with_machine(() => {
    expect square.run("--max-retakes {max_retakes}", shoot_sample(:dark, 1, corners)).transcript()
      == (1, [waiting(1, corners)] + expected)
  })
}

test "tissue under the detector's pattern is placed where it really is" with scenarios {
  with_machine(() => {
    expect square.run("--min-detail 50", shoot_sample(:patterned, 1, corners)).transcript()
      == (0, [waiting(1, corners), cut(1)])
    expect_whole_square()
    for tile in saved_record(1).tiles {
      expect (tile.x - F64(20 * tile.column)).abs() < 0.1
      expect (tile.y - F64(20 * tile.row)).abs() < 0.1
    }
  })
}
