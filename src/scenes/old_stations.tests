// Stations that earlier versions saved still open.
import codec
import server/scenarios { write_file }
import /src/handmade { piece_mail, receipt_from_a }
import /src/helpers {
  deliver, exchange, files_in, messages, queue_week, succeed, with_station_b, with_stations,
}

fn load_state(station: Str, base64: Str) {
  state = codec.from_base64(base64.replace("\n", "")) else panic("it's base64")
  write_file("{station}/.satmail/state", state)
}

// The version before turns and sendings saved this, after it had released an order and its first
// retry, and had half of the second.
const state_before_sendings = """
  gjYExIIChQMIsgvmTfTo8PJmWCoxLjE5OTU1MjNkOWMyY2FiMWFmN2NjZmUzYjQ0OWI2YzVlQHNhdG1haWyEdxK0Fr+e3ujB
  +rJFT3JkZXIBgy2WD6CjzQJkAVggWNwoOZjDTR2/PL10yzfpJqgAXN82cSs4KZegOUwr+MMCWCC5YYweopsvbxs871ZVJvCZ
  kHkvac82r8TBbR8f5fcr1wAeAPip2ftjBlgsMi0xLjE5OTU1MjNkOWMyY2FiMWFmN2NjZmUzYjQ0OWI2YzVlQHNhdG1haWyE
  dxK0Fr+e3ujB+rJFT3JkZXICgy2WD6CjzQJkAVggWNwoOZjDTR2/PL10yzfpJqgAXN82cSs4KZegOUwr+MMCWCC5YYweopsv
  bxs871ZVJvCZkHkvac82r8TBbR8f5fcr1wAeAPip2ftjBlgsMy0xLjE5OTU1MjNkOWMyY2FiMWFmN2NjZmUzYjQ0OWI2YzVl
  QHNhdG1haWyEdxK0Fr+e3ujAhPwDgy2WD6CjzQJiAVggWNwoOZjDTR2/PL10yzfpJqgAXN82cSs4KZegOUwr+MMAHgD4qdn7
  YwaEOQUtely3TPpQcG9ydEBzZWEuZXhhbXBsZRmIE1BiYXNlQGljZS5leGFtcGxlGegDYAOBlidiGVNRGa8C
  """

test "an older version's station opens, and doesn't release an order yet again" with scenarios {
  with_stations(() => {
    load_state("port", state_before_sendings)
    last_pieces = ["3-1", "4-1"].map(serials => {
      id = "{serials}.1995523d9c2cab1af7ccfe3b449b6c5e@satmail"
      piece_mail("number=2; total=2", "flour\n", id)
    })

    expect deliver("port", last_pieces).exit_code == 0 and files_in("port/completed") == []
    expect messages("port") == [
      `in 1 "Order": released`,
      `in 2 "Order": released`,
      `in 3 "Order": released as message 1`,
      `in 4 "Order": released as message 1`,
    ]
  })
}

// The version before editions saved this, after it had sent a message.
const state_before_editions = """
  gjYExIIChgMIsgsxQ+ZN9Ojw8mCEOQUtely3TPpQYmFzZUBpY2UuZXhhbXBsZRmIE1Bwb3J0QHNlYS5leGFtcGxlGegDwLp4
  YgGGdxLYXVN31+oZ8tj0wB12WCoxLjU3NzA3ODYyYTFkNjAyMzA4MTY1OTIyZDk5YjFjNTk2QHNhdG1haWxFT3JkZXLA2Xpg
  oQNOhQLH/PrBHs0eAPip2ftjBgAZuwIBgZYnYhlTURm7Ag==
  """

test "a station from before editions opens, and can send them" with scenarios {
  with_stations(() => {
    load_state("base", state_before_editions)
    expect messages("base") == [`out 1 "Order" (normal): 0 to send, 1 sent, 0 acknowledged`]
    _ = queue_week(1)
    expect exchange(2).stdout.ends_with("as edition 1 of stock\n")
  })
}

// The version before `forget` saved this. It has a delivered edition, a released message and an
// order that's on its way.
const state_before_forget = """
  gjYExIIGhwMIsgsxQ+ZN9Oii6/DyYlgqMS41MWE5MTVmMDEyMGI1M2RkMDg3N2NiZTg2MjQyOWY5ZkBzYXRtYWlshHcStBa/
  nt7owfqyRFNoaXACgy2WD6CjzQFiAVggUakV8BILU90Id8voYkKfn89TJeIFKK3FClIsN+hg250AHgD4qdn7YwaEOQUtely3
  TPpQYmFzZUBpY2UuZXhhbXBsZRmIE1Bwb3J0QHNlYS5leGFtcGxlGegDwLp4ZAGHdxLYXVN3WL3X6hny2PTAU+RYKjEuYmUx
  YjYyZWY5YjA2NTlmMWIyNjIyMmNkMmJlZWU2YTNAc2F0bWFpbEVTdG9ja4UZBUANBKmHq8jdgnpUdmtFc3RvY2sBAeBYIDhk
  ZTJkNzIyNjM0MGUyMzA3MzJkM2Q0NTVhM2I0NWU1AcDZeqED/wnYXV+dHgD4qdn7YwZYKjEuYmUxYjYyZWY5YjA2NTlmMWIy
  NjIyMmNkMmJlZWU2YTNAc2F0bWFpbMBIuKEDToUCx/z6wR7NHgD4qdn7YwYAGc4CA4d3EthdU3dYvdfqGfLY9MAddlgqMy5k
  MGMwODg1MzY5ZmNmZDhiZjFlMDM1OTU3OWZkOTlkNEBzYXRtYWlsRU9yZGVy4MDZemChA06FAsf8+sEezR4A+KnZ+2MGABm2
  AQOBOK9ggZYnYhlTURlmBQ==
  """

test "a station from before forget opens, and can forget its old messages" with scenarios {
  with_stations(() => {
    load_state("base", state_before_forget)
    expect messages("base").size == 3
    expect succeed("base forget") == "forgot 2 messages\n"
    expect messages("base") == [`out 3 "Order" (normal): 0 to send, 1 sent, 0 acknowledged`]
    printed = queue_week(2)
    expect printed.starts_with("queued message 4: ") and printed.ends_with("edition 2 of stock\n")
  })
}

// The version that kept a piece's time in two places saved this. Pieces 1 to 3 went on day 1, and
// piece 4 on day 2. A request then acknowledged piece 1, and made piece 2 due again.
const state_with_two_times = """
  gjYExIIGhwMIsgsxQ+ZN9Oii6/DyYIQ5BS16XLdM+ktiQHguZXhhbXBsZRlYAkthQHguZXhhbXBsZRlYAsC6eGIBiHcS2F1T
  d0O8WL3X6hny2PTAHXZYKjEuODZiZDM2ZTlhMzNlMDA1YTNhN2ZlZTAzN2MyM2Y0ZmZAc2F0bWFpbEVTdG9jawDgwNl6oQP/
  CdhdX50eANAf4QBkBlgqMS44NmJkMzZlOWEzM2UwMDVhM2E3ZmVlMDM3YzIzZjRmZkBzYXRtYWlswffdgp4iqquhAsCQ+LsC
  AgGnBJoXToUCx/z6HgD4qdn7YwbB7tQeANAf4QBkBgAZQAIeAPip2ftjBsAE+xlAAhkUAh4A+KnZ+2MGwR7NHgD4qdn7YwYZ
  VAQZFgIeAFiB9w9kBsEezR4AWIH3D2QGGWoGGRYC4MAE+xmACBkWAuDABPsZlgoZFgLgwAT7GawMGYMBAYE4r2CBlidkGVNR
  GWoGGVRRGRYC
  """

test "an older station still knows when each piece last went" with scenarios {
  with_station_b(size_limit: 600, allowance: 600, () => {
    load_state("b", state_with_two_times)
    expect messages("b") == [`out 1 "Stock" (normal): 4 to send, 2 sent, 1 acknowledged`]

    // Piece 2's arrival shows that piece 3 is lost. Piece 4 is lost only after its 60 hours.
    id = "1.86bd36e9a33e005a3a7fee037c23f4ff@satmail"
    requests = [
      ("2027-01-02T12:00:00.000Z", "880f8850", "4 to send, 1 sent"),
      ("2027-01-04T17:59:59.999Z", "2360f780", "4 to send, 1 sent"),
      ("2027-01-04T18:00:00.000Z", "8b1db379", "5 to send, 0 sent"),
    ]
    for (written, check, progress) in requests {
      expect deliver("b", [receipt_from_a(id, written, "resend 3-7", check)]).exit_code == 0
      expect messages("b") == ["out 1 \"Stock\" (normal): {progress}, 2 acknowledged"]
    }
  })
}
