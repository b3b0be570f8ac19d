// What the scenes share. A scene starts on Monday, March 1, 2027.
import server/scenarios { TestClient }
import ./account { joined }
import ./crew { ContractorDetails }
import ./plan { Label, address }

pub fn contact(name: Label, trade: Label, email: Str? = none) -> ContractorDetails {
  ContractorDetails { name, trade, email: address(email else "{name}@example.com") }
}

// Someone who has joined a build, and their id in its crew.
pub data Hired { client: TestClient, id: Text }

pub fn hire(homeowner: TestClient, build_id: Str, name: Label, trade: Label) -> Hired {
  id = homeowner.send(Server.crew.invite(build_id, contact(name, trade)))
  client = joined(name)
  client.send(Server.crew.answer(build_id, true))
  Hired { client, id }
}
