// Registers that act at the same time. doubts.tests has a race in which a save fails.
import tasks
import server/scenarios
import /test/replies { field }
import ./clients { fill, play, register, send, start_fueling }
import ./disks
import ./servers { with_server }

with scenarios, disks.Truncating = disks.Switch()

test "when registers race, one authorizes the pump and one collects its sale" {
  with_server(() => {
    simulate(only: [], () => {
      replies = tasks.map_index(3, i => send("register-{i}", "1 AUTH 100"))
      expect replies.sorted() == ["1 ERR busy", "1 ERR busy", "1 OK"]
      play(["1 LIFT 87", "1 SQUEEZE 3", "* ADVANCE 10000"])

      sale = "sale=1 grade=87 price=1599 limit=100 volume=625 amount=100 low=625 high=0 end=limit"
      collected = tasks.map_index(3, i => send("register-{i}", "1 COLLECT 1"))
      expect collected.sorted() == ["1 ERR collected", "1 ERR collected", "1 OK {sale}"]
    })
  })
}

test "when registers race with different terms, the sale has the winner's and no other's" {
  with_server(() => {
    simulate(only: [], () => {
      terms = ["preset=300", "discount=599", "grades=93 expires=10"]
      outcomes = [
        "price=1599 limit=100 preset=300 volume=300 amount=48 low=300 high=0 end=preset",
        "price=1000 limit=100 discount=599 volume=1000 amount=100 low=1000 high=0 end=limit",
        "idle nozzle=down",
      ]
      replies = tasks.map_index(3, i => send("register-{i}", "1 AUTH 100 {terms[i]}"))
      expect replies.sorted() == ["1 ERR busy", "1 ERR busy", "1 OK"]
      winner = replies.find("1 OK") else panic("nobody won")
      fill(1, 87)
      expect register("1 POLL").ends_with(outcomes[winner])
    })
  })
}

test "when new limits race with each other and the sale's end, it lands on one that was accepted" {
  with_server(() => {
    start_fueling(1, 87, 100)
    play(["* ADVANCE 500"])
    simulate(only: [], () => {
      limits = [200, 300, 1]
      (replies, _) = tasks.all(
        () => tasks.map_index(3, i => send("register-{i}", "1 LIMIT {limits[i]}")),
        () => play(["* ADVANCE 60000"]),
      )
      for i, reply in replies {
        expect reply == "1 ERR finished" or reply == if i < 2 { "1 OK" } else { "1 ERR exceeded" }
      }

      sale = register("1 COLLECT 1")
      (volume, amount) = (field(sale, "volume"), field(sale, "amount"))
      expect sale.ends_with("end=limit") and amount == field(sale, "limit")
      match limits.find(amount) {
        some(winner) => expect replies[winner] == "1 OK"
        none => expect amount == 100 and not replies.has("1 OK")
      }

      expect register("1 TOTALS 87") == "1 OK sales=1 volume={volume} amount={amount}"
    })
  })
}
