// How many kinds of packet does a firewall let through, and which of its rules matter?
// Each rule is a box over a packet's source address, target address, source port and target port.
import overlap { Union }
import random
import overlap/boxes { Box }

data Rule { name: Text, from: (Int, Int), to: (Int, Int), ports: (Int, Int) }

const any_port = (0, 65_535)
const anywhere = network(0, 0, 0)
const company = network(10, 0, 8)
const office = network(10, 1, 16)
const servers = network(10, 2, 16)

const rules: List<Rule> = [
  Rule { name: "public web", from: anywhere, to: servers, ports: (443, 443) },
  Rule { name: "staff services", from: company, to: servers, ports: (0, 1023) },
  Rule { name: "office ssh", from: office, to: servers, ports: (22, 22) },
  Rule { name: "office to all", from: office, to: company, ports: (400, 499) },
  Rule { name: "staff high ports", from: company, to: servers, ports: (512, 2047) },
]

// The first and last addresses of the network a.b.0.0/prefix.
fn network(a: Int, b: Int, prefix: Int) -> (Int, Int) {
  first = (a << 24) + (b << 16)
  (first, first + (1 << (32 - prefix)) - 1)
}

fn dotted(address: Int) -> Text {
  [24, 16, 8, 0].map(shift => "{(address >> shift) & 255}").join(".")
}

fn packet_text(packet: [Int]) -> Text {
  "{dotted(packet[0])}:{packet[2]} to {dotted(packet[1])}:{packet[3]}"
}

fn main() {
  allowed = Union(rules.map(rule => Box([rule.from, rule.to, any_port, rule.ports])))
  var rng = random.new(2027)  // The same seed gives the same answers.

  Console.print("Packets allowed: {allowed.estimate_size(edit rng)}")

  Console.print("\nAllowed by one rule alone:")
  for index, alone in allowed.estimate_contributions(edit rng) {
    Console.print("  {rules[index].name.pad_end(18)}{alone}")
  }

  Console.print("\nRedundant rules:")
  for found in allowed.redundant_sets() {
    Console.print("  {rules[found.set].name} is inside {rules[found.inside].name}")
  }

  Console.print("\nSome allowed packets:")
  for _ in 0..3 {
    packet = allowed.draw(edit rng) else return
    Console.print("  {packet_text(packet)}")
  }

  Console.print("\nVerdicts:")
  for index, verdict in allowed.verdicts() {
    text = match verdict {
      :needed(packet) => "needed for {packet_text(packet)}"
      :covered(by) => "covered by {by.map(other => rules[other].name).join(" and ")}"
      :undecided => "undecided"
    }

    Console.print("  {rules[index].name.pad_end(18)}{text}")
  }
}
