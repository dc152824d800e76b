// Shows the way to the selected stall and out again, and drives a car along it.
import ../rules/lengths { foot }
import ../rules/trip { Trip, trip_to }
import ../state/document
import ./paths

const speed = F64(70 * foot)  // This is how far the car goes in a second.

pub view TestDrive() {
  some(:stall(id)) = document.selection else return
  found = document.survey.find(id) else return

  if found.verdict is not (:counted | :no_way_out) { return }

  trip = trip_to(found.stall, document.plan, document.survey.traffic) else return

  <path class="way-in" d={paths.line(trip.way_in)}/>
  <path class="way-out" d={paths.line(trip.way_out)}/>
  <Car key={id} trip={trip}/>
}

view Car(trip: Trip) {
  var distance = 0.0

  task drive {
    run while @distance < trip.length()

    var last_frame = await Window.next_frame()
    loop {
      now = await Window.next_frame()
      @distance += speed * min(now - last_frame, 50.0) / 1000.0
      last_frame = now
    }
  }

  <g class="car" transform={paths.placed(trip.car_at(min(@distance, trip.length())))}>
    <rect class="body" x="-7.2" y="-3" width="14.4" height="6" rx="2"/>
    <rect class="glass" x="-5" y="-2.4" width="8.6" height="4.8" rx="1.5"/>
    <rect class="roof" x="-3.6" y="-2.2" width="5" height="4.4" rx="0.6"/>
  </g>
}
