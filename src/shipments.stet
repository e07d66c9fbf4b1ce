// The route that lists the records of what has sailed.
import format { Flat }
import json { Json }
import server/http { Request, SignedIn }
import server/members { Members }
import server/verbs { Verbs }
import ./booking { BoxNumber }
import ./boxes { BoxView }
import ./paging { PageSize }
import ./records { VisibleShipment }
import ./shipment { Filter }
import ./state { database }
import ./stowage { StackName, Vessel }

pub fn add_routes(edit router: http.Router<Text>) { router.read("GET /shipments", list) }

data ShipmentView {
  box: Flat<BoxView>,
  vessel: Text,
  sailed_at: Moment,
  plan_id: Text?,
  stack: Text?,
}

fn shipment_view(visible: VisibleShipment, everyone: Members) -> ShipmentView {
  VisibleShipment { number, booking, was_confirmed, vessel, sailed_at, plan_id, stack } = visible
  var box = boxes.box_view(number, booking, everyone)
  box.shipper.is_confirmed = was_confirmed
  ShipmentView { box: Flat(box), vessel, sailed_at, plan_id, stack }
}

data Wanted is http.Query {
  number: BoxNumber?,
  vessel: Vessel?,
  plan_id: Text?,
  stack: StackName?,
  from: Text = "",
  limit: PageSize = paging.usual_size,
}

data ShipmentList is Json { shipments: List<ShipmentView>, next: Text? }

fn list(caller: SignedIn<Text>, request: Request, wanted: Wanted) -> ShipmentList {
  Wanted { number, vessel, plan_id, stack, from, limit } = wanted
  filter = Filter { number, vessel, plan_id, stack }
  page = database.read(request, state => records.page(state, caller, filter, from, limit))

  everyone = database.members()
  shipments = page.items.map(visible => shipment_view(visible, everyone))
  ShipmentList { shipments, next: page.next }
}
