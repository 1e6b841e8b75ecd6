// Stores that earlier builds wrote.
import codec
import server/scenarios { run_command, write_file }
import ../main { with_machine }
import ../rows
import ./helpers { lab, no_damage, recall_marked, recall_unmarked, signed }
import ./samples { trace_gauge }

// The files that the build before changes wrote for C1 and a saved trace of its gauge, in base64.
const old_store: List<(Text, Text)> = [
  (
    "lab/manifest",
    """
      Y2FsdHJhY2Ugc3RvcmUgMQptpGkKg0hs7oEn2gKhAl97qf2kBG5W/27AkEXkg61Ch6v8+gAbif969xgfAIScJ61CV2Eb
      qUJDMR4AwFUzoEwGQ21pY0VnYXVnZQGDrUKHq/z6GB8bif969xgfAIScJ61CV2EbqUJDMR4AwFUzoEwGQ21pY0VnYXVn
      ZQGDrUKHq/z6GD4bif969xgfAIScJ61CV2EbqUJDMR4AwFUzoEwGQ21pY0VnYXVnZQGDrUKHq/z6GF0bif969xgfAISc
      J61CV2EbqUJDMR4AwFUzoEwGQ21pY0VnYXVnZQFJMS5zZWdtZW50oQeODt8weEwFVCRz6d+p/YOtQoer/PoAG8it6A8Y
      LUZyZWNhbGyCqxxXYR4A4DTjt0kGRWdhdWdlAYOtQoer/PoYLRvgRWPiGCrgRzIudHJhY2U=
      """,
  ),
  (
    "lab/1.segment",
    """
      oQScJ61CV2EbqUJDMR4AwFUzoEwGQ21pY0VnYXVnZaEEnCetQldhG6lCQzEeAMBVM6BMBkNtaWNFZ2F1Z2WhBJwnrUJX
      YRupQkMxHgDAVTOgTAZDbWljRWdhdWdloQScJ61CV2EbqUJDMR4AwFUzoEwGQ21pY0VnYXVnZQ==
      """,
  ),
  (
    "lab/2.trace",
    """
      ogSOGldh9GGKnsB4TEVnYXVnZR4A4DTjt0kG4MGyCwBDbWljHgDAVTOgTAbgoQOOGs3eeu3AeEwAhJwnrUJXYRupQkMx
      HgDAVTOgTAZDbWljRWdhdWdl
      """,
  ),
]

fn write_encoded(files: [(Text, Text)]) {
  for (file, text) in files {
    write_file(file, codec.from_base64(text) else panic("that's base64"))
  }
}

test "a store from before there was a record opens, and can be changed" with scenarios {
  with_machine(() => {
    write_encoded(old_store)
    expect lab("check") == no_damage
    expect lab("list") == "{rows.header}C1,2026-03-10,mic,gauge\n"
    expect lab("changes") == rows.changes_header
    expect lab("show recall") == "The saved trace recall is current.\n{lab(trace_gauge)}"
    expect lab("correct C1 --at 2026-01-01 {signed}")
      == "Corrected C1.\nThe saved trace recall is now out of date.\n"
    expect lab("list") == "{rows.header}C1,2026-01-01,mic,gauge\n"
  })
}

// What the build before undoing wrote in that store, when C1 was corrected to 2026-01-01.
const old_mark: List<(Text, Text)> = [
  (
    "lab/manifest",
    """
      Y2FsdHJhY2Ugc3RvcmUgMQpp+0RFhPwBSGzugSfag2PsufOp/YOtQoer/PoAG/HmcS8YYII2Ax2ggl97qf2kBG5W/27A
      kEXkg61Ch6v8+hjcG2lU6XYYHwCEnCetQldhG6lCQzEeAEAgRkhHBkNtaWNFZ2F1Z2UBg61Ch6v8+hj7G2lU6XYYHwCE
      nCetQldhG6lCQzEeAEAgRkhHBkNtaWNFZ2F1Z2UBg61Ch6v8+hkaARtpVOl2GB8AhJwnrUJXYRupQkMxHgBAIEZIRwZD
      bWljRWdhdWdlAYOtQoer/PoZOQEbaVTpdhgfAIScJ61CV2EbqUJDMR4AQCBGSEcGQ21pY0VnYXVnZQFIMy5yZWNvcmSC
      X3up/aQEblb/bsCQReSDrUKHq/z6GGAbif969xgfAIScJ61CV2EbqUJDMR4AwFUzoEwGQ21pY0VnYXVnZQGDrUKHq/z6
      GH8bif969xgfAIScJ61CV2EbqUJDMR4AwFUzoEwGQ21pY0VnYXVnZQGDrUKHq/z6GJ4bif969xgfAIScJ61CV2EbqUJD
      MR4AwFUzoEwGQ21pY0VnYXVnZQGDrUKHq/z6GL0bif969xgfAIScJ61CV2EbqUJDMR4AwFUzoEwGQ21pY0VnYXVnZQFI
      My5yZWNvcmRIMy5yZWNvcmQDoQJfe6n9pARuVv9uwJBF5IOtQoer/PoAG4n/evcYHwCEnCetQldhG6lCQzEeAMBVM6BM
      BkNtaWNFZ2F1Z2UBg61Ch6v8+hgfG4n/evcYHwCEnCetQldhG6lCQzEeAMBVM6BMBkNtaWNFZ2F1Z2UBg61Ch6v8+hg+
      G4n/evcYHwCEnCetQldhG6lCQzEeAMBVM6BMBkNtaWNFZ2F1Z2UBg61Ch6v8+hhdG4n/evcYHwCEnCetQldhG6lCQzEe
      AMBVM6BMBkNtaWNFZ2F1Z2UBSTEuc2VnbWVudKEHjg7fMHhMBVQkc+nfqf2DrUKHq/z6ABvIregPGC1GcmVjYWxsgqsc
      V2EeAOA047dJBkVnYXVnZQGDrUKHq/z6GC0b4EVj4hgqQkMxRzIudHJhY2U=
      """,
  ),
  (
    "lab/3.record",
    """
      oQLGNjrjg+ROv5i6ph4AQAH+OVMGQlFBSE1pc3R5cGVkwhKPhJwnrUJXYRupQkMxHgDAVTOgTAZDbWljRWdhdWdlhJwn
      rUJXYRupQkMxHgBAIEZIRwZDbWljRWdhdWdloQScJ61CV2EbqUJDMR4AwFUzoEwGQ21pY0VnYXVnZaEEnCetQldhG6lC
      QzEeAMBVM6BMBkNtaWNFZ2F1Z2WhBJwnrUJXYRupQkMxHgDAVTOgTAZDbWljRWdhdWdloQScJ61CV2EbqUJDMR4AwFUz
      oEwGQ21pY0VnYXVnZaEEnCetQldhG6lCQzEeAEAgRkhHBkNtaWNFZ2F1Z2WhBJwnrUJXYRupQkMxHgBAIEZIRwZDbWlj
      RWdhdWdloQScJ61CV2EbqUJDMR4AQCBGSEcGQ21pY0VnYXVnZaEEnCetQldhG6lCQzEeAEAgRkhHBkNtaWNFZ2F1Z2U=
      """,
  ),
]

test "a mark from before marks could be undone stays until its trace is refreshed" with scenarios {
  with_machine(() => {
    write_encoded(old_store + old_mark)
    expect lab("check") == no_damage
    expect lab("withdraw C1 {signed}") == "Withdrew C1.\n"
    expect run_command("lab reinstate C1 {signed}").stdout == "Reinstated C1.\n"
    expect lab("correct C1 --at 2026-03-10 {signed}") == "Corrected C1.\n"
    expect run_command("lab show recall").exit_code == 4

    _ = lab("refresh recall")
    expect lab("correct C1 --at 2026-01-01 {signed}") == "Corrected C1.\n{recall_marked}"
    expect lab("correct C1 --at 2026-03-10 {signed}") == "Corrected C1.\n{recall_unmarked}"
  })
}
