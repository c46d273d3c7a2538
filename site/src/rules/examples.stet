// Screens to start from. Their flaws are there to be found.
import ./design { Block, Design, Placeholder, Request }

const booking = 1
const seats = 2
const offers = 3
pub const seat_map = 4

pub const check_in = Design(
  requests: [
    Request { id: booking, name: "Booking", delay: 380, fast: 80, slow: 1400, timeout: 3000 },
    Request {
      id: seats,
      name: "Seats",
      after: booking,
      delay: 1300,
      fast: 150,
      slow: 3200,
      timeout: 2500,
    },
    Request {
      id: offers,
      name: "Offers",
      delay: 900,
      fast: 100,
      slow: 3000,
      timeout: 2500,
      allows_late: true,
    },
  ],
  blocks: [
    Block { id: 1, name: "Choose your seat", kind: :heading, height: 44 },
    Block {
      id: 2,
      name: "Flight",
      kind: :flight,
      height: 88,
      needs: [booking],
      placeholder: Placeholder { style: :skeleton, delay: 100, minimum: 400 },
      keeps_space: true,
    },
    Block {
      id: 3,
      name: "Passenger",
      kind: :passenger,
      height: 56,
      needs: [booking],
      placeholder: Placeholder { style: :spinner, delay: 250, minimum: 0 },
    },
    Block {
      id: seat_map,
      name: "Seat map",
      kind: :seat_map,
      height: 170,
      needs: [seats],
      placeholder: Placeholder { style: :spinner, delay: 400, minimum: 0 },
    },
    Block { id: 5, name: "Upgrade", kind: :offer, height: 72, needs: [offers] },
    Block { id: 6, name: "Continue", kind: :button, height: 56, needs: [booking], tap_after: 1500 },
  ],
)

const scale = 1
const allowance = 2
const belt = 3

// Here a late notice puts Cancel where the passenger was about to press Print.
pub const bag_drop = Design(
  requests: [
    Request { id: scale, name: "Scale", delay: 300, fast: 100, slow: 900, timeout: 2000 },
    Request {
      id: allowance,
      name: "Allowance",
      after: scale,
      delay: 250,
      fast: 60,
      slow: 1200,
      timeout: 2000,
    },
    Request {
      id: belt,
      name: "Belt status",
      delay: 1500,
      fast: 120,
      slow: 2400,
      timeout: 2000,
      allows_late: true,
    },
  ],
  blocks: [
    Block { id: 1, name: "Drop your bag", kind: :heading, height: 44 },
    Block { id: 2, name: "Use belt 4 today", kind: :notice, height: 56, needs: [belt] },
    Block { id: 3, name: "Boarding pass", kind: :boarding_pass, height: 170 },
    Block {
      id: 4,
      name: "Bags",
      kind: :bags,
      height: 96,
      needs: [scale, allowance],
      placeholder: Placeholder { style: :skeleton, delay: 0, minimum: 0 },
    },
    Block { id: 5, name: "Cancel", kind: :button, height: 56 },
    Block {
      id: 6,
      name: "Print tag",
      kind: :button,
      height: 56,
      needs: [allowance],
      tap_after: 1200,
    },
  ],
)

pub const blank = Design()
