// A program that uses the package. A shop, a bank and a warehouse have handled an order, and then
// all lost power.
import cuts { Cut, Entry, History }

const names: List<Text> = ["shop", "bank", "warehouse"]

fn order_history() -> History {
  shop: List<Entry> = [
    :send("charge"),
    :send("reserve"),
    :checkpoint,
    :receive("paid"),
    :send("ship"),
  ]
  bank: List<Entry> = [:receive("charge"), :send("paid"), :checkpoint]
  warehouse: List<Entry> = [:checkpoint, :receive("reserve"), :receive("ship"), :checkpoint]
  History.new([shop, bank, warehouse])
}

fn describe(cut: Cut) -> Text {
  List.filled_by(cut.size, process => "{names[process]} at {cut[process]}").join(", ")
}

// The warehouse's last checkpoint remembers a message that the shop's doesn't, so it's given up.
fn recover(history: History) {
  line = history.rollback_line()
  Console.print("Restart with {describe(line)}.")
  for message in history.in_flight(line) { Console.print("Deliver \"{message.id}\" again.") }
}

// Could the warehouse have had this message while the bank had yet to hear of the charge?
fn ask_if_uncharged(history: History, id: Str) {
  received_at = history.logs[2].find(:receive(id)) else panic("the warehouse receives {id}")
  moment = history.earliest_cut((process, position) => match names.get(process) {
    some("bank") => position == 0
    some("warehouse") => position > received_at
    else => true
  })

  answer = if moment is some(cut) { "Yes, with {describe(cut)}" } else { "No" }
  Console.print("Could \"{id}\" have arrived before the charge? {answer}.")
}

// The bank takes a checkpoint in the middle of a call, and the shop takes none.
fn find_waste() {
  shop: List<Entry> = [:send("charge"), :receive("paid")]
  bank: List<Entry> = [:receive("charge"), :checkpoint, :send("paid")]
  for event in History.new([shop, bank]).useless_checkpoints() {
    Console.print("The checkpoint at {event} can never be used.")
  }
}

// Each of these messages claims to answer the other.
fn refuse_loop() {
  shop: List<Entry> = [:receive("paid"), :send("charge")]
  bank: List<Entry> = [:receive("charge"), :send("paid")]
  _ = History.new([shop, bank]) catch problem { Console.print("Refused, since {problem}.") }
}

fn main() {
  history = order_history()
  recover(history)
  ask_if_uncharged(history, "reserve")
  ask_if_uncharged(history, "ship")
  find_waste()
  refuse_loop()
}
