test "each balance has its own line, and the totals count them all" {
  visits = [
    Visit {
      balance: "A",
      outcome: :weighed(:paired, Weighing { grams: "-0.0100", stable: false }),
    },
    Visit { balance: "B", outcome: :not_weighed(:reused, :failed(:bad_status(503))) },
    Visit { balance: "C", outcome: :weighed(:reused, Weighing { grams: "7", stable: true }) },
    Visit {
      balance: "D",
      outcome: :not_paired(NotPaired { step: :challenge, problem: :not_reached("no route") }),
    },
    Visit { balance: "C", outcome: :weighed(:reused, Weighing { grams: "8", stable: true }) },
  ]
  expect of_round(visits) == """
    A: paired, -0.0100 g (unstable)
    B: FAILED to weigh (token reused): the gateway responded with status 503
    C: token reused, 7 g
    D: FAILED to pair at the challenge step: the gateway couldn't be reached: no route
    C: token reused, 8 g
    3 weighed (1 paired, 2 reused), 2 failed

    """
}

test "a busy reply has the reason for its status" {
  expect describe(:not_weighed(:paired, :failed(:busy(Busy { status: 429, wait: 2s }))))
    == "FAILED to weigh (paired): the gateway responded with status 429"
}
