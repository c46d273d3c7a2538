// The made-up content of each kind of block.
import icons { Icon }
import ../rules/design { Block }

// From the nose to the tail: x is a taken seat, a dot is a free one and o is the passenger's.
const cabin: List<Str> = ["xx.x..x.xx", "x..xx..x.x", ".x.x.o..xx", "xx..x.x..x"]

pub view Content(block: Block) {
  <div class="content" data-kind={block.kind}>
    match block.kind {
      :heading | :button => <b>{block.name}</b>
      :flight => {
        <Lines title="LHR" detail="London 09:40"/>
        <span class="route"><Icon name={icons.plane}/></span>
        <Lines title="LIS" detail="Lisbon 12:25"/>
      }
      :passenger => {
        <Icon name={icons.user_round}/>
        <Lines title="Amara Okafor" detail="Booking K7Q2LM"/>
      }
      :seat_map => <Cabin/>
      :bags => {
        <Icon name={icons.luggage}/>
        <Lines title="1 bag, 18.4 kg" detail="Your allowance is 23 kg"/>
      }
      :offer => {
        <Lines title="Fly Business" detail="Lounge and lunch"/>
        <span class="price">"Buy £249"</span>
      }
      :notice => {
        <Icon name={icons.info}/>
        <b>{block.name}</b>
      }
      :boarding_pass => {
        <Lines title="Gate B12" detail="Seat 14C, boards 09:10"/>
        <span class="barcode"></span>
      }
    }
  </div>
}

view Lines(title: Str, detail: Str) {
  <span class="lines"><b>{title}</b><span>{detail}</span></span>
}

view Cabin() {
  for row in cabin {
    <span class="seats">
      for i, seat in row.bytes key i {
        <i class.taken={seat == 'x'} class.own={seat == 'o'}></i>
      }
    </span>
  }
}
