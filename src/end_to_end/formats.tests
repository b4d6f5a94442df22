// Archives of every format still open.
//
// The decoder repeats the encoder's predictions, so a change to any of them is a change of format.
// It needs a new signature, or the camp's archives will be refused at home for no clear reason.
import server/scenarios { write_file }
import /src/made_up
import /src/main { with_files }
import ./helpers/archives { golden_line, strata1_archive, strata2_archive, strata3_archive }
import ./helpers/machine { bytes_of, succeed }
import ./helpers/printed { stated_by_trace }

test "a strata1 archive is still read" with scenarios {
  with_files([("old", strata1_archive)], () => {
    _ = succeed("unpack old -o home")

    // The first format rounded the trace before an unfinished one too, so they're judged apart.
    restored = bytes_of("home/line.DT1")
    end = 64 * (128 + 2 * 80)
    expect made_up.is_faithful(restored[..end], golden_line[..end], 80, [60, 8, 0])
    expect restored[end..] == golden_line[end..]

    _ = succeed("pack -o old home/line.DT1")
  })
}

test "a strata2 archive with spoiled pieces and a burst is still read" with scenarios {
  var recorded = copy golden_line
  recorded[20 * 288..21 * 288].fill(0)
  for i in 0..160 { recorded[40 * 288 + 128 + i] = u8(i * i % 251) }
  with_files([("sent", strata2_archive)], () => {
    _ = succeed("unpack sent -o home")
    expect made_up.is_faithful(bytes_of("home/line.DT1"), recorded, 80, [60, 8, 0])
  })
}

test "a strata3 archive whose errors change is still read" with scenarios {
  with_files([("sent", strata3_archive)], () => {
    stated = stated_by_trace("sent")
    expect stated
      == List.filled(32, [u16(7), 97, 97].list()) + List.filled(32, [u16(6), 126, 87].list())
    _ = succeed("unpack sent -o home")
    expect made_up.is_faithful_by_trace(bytes_of("home/line.DT1"), golden_line, 80, stated)
  })
}

test "a line in a strata1 or strata2 archive is listed as one stretch" with scenarios {
  archive = each(strata1_archive, strata2_archive)
  with_files([("sent", archive)], () => {
    expect succeed("list --by-stretch sent") == """
      line.DT1: 64 traces of 80 samples
        traces 1-64
          samples 0-31: within 60
          samples 32-63: within 8
          samples 64-79: exact

      """
  })
}

test "an archive of any format can be resumed" with scenarios {
  archive = each(strata1_archive, strata2_archive, strata3_archive)
  with_files([("sent", archive)], () => {
    _ = succeed("unpack sent -o plain")
    whole = bytes_of("plain/line.DT1")
    write_file("home/line.DT1", whole[..each(0, 5000, whole.size - 1)])
    expect succeed("unpack --resume sent -o home") == "line.DT1: finished\n"
    expect succeed("unpack --resume sent -o home") == "line.DT1: already here\n"
    expect bytes_of("home/line.DT1") == whole
  })
}
