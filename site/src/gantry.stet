// The gantry over the road, which has a sign for choosing each lane's vehicle.
import icons { Icon }
import widgets/menus
import ./editor
import ./player
import ./rules/street { voice_of }
import ./rules/units { LaneNumber, lane_count, ticks_per_beat }
import ./rules/vehicles { Vehicle, longest_wheelbase }

table icon_of(vehicle: Vehicle) -> icons.Drawing {
  :cart       => icons.soup
  :scooter    => icons.motorbike
  :bubble_car => icons.car
  :taxi       => icons.car_taxi_front
  :van        => icons.van
  :bus        => icons.bus
  :truck      => icons.truck
  :closed     => icons.traffic_cone
}

pub view Gantry() {
  <div class="gantry">
    for lane in 0..lane_count { <LaneSign lane={lane}/> }
  </div>
}

view LaneSign(lane: LaneNumber) {
  live chosen = editor.street.lanes[lane].vehicle
  live is_on_its_way = player.road.is_on_its_way(lane, @chosen)

  <menus.Select
    class="lane-sign paint-{@chosen.name}"
    aria-label="{voice_of(lane).label} lane: {@chosen.label}{if @is_on_its_way { ", on its way" } else { "" }}"
    popup_label="Vehicles"
  >
    view label() {
      <span class="emblem"><Icon name={icon_of(@chosen)}/></span>
      <span class="words"><b>{voice_of(lane).label}</b><small>{@chosen.label}</small></span>
      if @is_on_its_way { <span class="on-its-way">"on its way"</span> }
    }
    for vehicle in Vehicle.all {
      <menus.Option
        class="choice paint-{vehicle.name}"
        selected={vehicle == @chosen}
        on.click={editor.choose_vehicle(lane, vehicle)}
      >
        <span class="emblem"><Icon name={icon_of(vehicle)}/></span>
        <span class="words"><b>{vehicle.label}</b><small>{vehicle.rhythm}</small></span>
        <Rhythm vehicle={vehicle}/>
      </menus.Option>
    }
  </menus.Select>
}

// What one walnut sounds like under this vehicle, with a line for each beat.
view Rhythm(vehicle: Vehicle) {
  <svg class="rhythm" viewBox="-1 -2 {longest_wheelbase + 2} 4" aria-hidden="true">
    for beat in 0..=longest_wheelbase / ticks_per_beat { <path d="M{beat * ticks_per_beat} -2v4"/> }
    for lag in vehicle.axles() { <circle cx={lag} r="0.7"/> }
  </svg>
}
