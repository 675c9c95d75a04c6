# Notes

## Open questions
- **Should a canceled city count as an overlap?** Today it does, since the warning names each other
  city that shares a night. So if a twin was billed and then canceled, the real city goes on warning
  of it. It could be left out, or marked as canceled.
- **May a refused name hint at a payment?** A withdrawn invitation holds its name if it has a bed or
  a payment. So a performer who tries that name can work out that someone with no bed has a payment,
  though not its amount. A rename could be refused for every withdrawn name instead.

## Rules that must always hold
Money
- Everyone who offered to share in a city pays the same nightly amount, to within a cent.
- A private room costs its guest the room's whole price, and no sharer pays more than that.
- A sharer who is left alone never pays more than one who has a roommate.
- A city's charges add up to exactly what its rooms cost.
- Nobody pays for privacy unless they asked for it, and nobody who asked for it is given a roommate.
- Nobody is in two rooms in one city, so nobody is charged twice.
- A performer owes their nightly charge times the nights of each billed city, less what they've paid.
- Rooms are saved as they were entered, and only once the city is locked. A city with no rooms can't
  be billed.
- A city that's on the bills doesn't change until a manager reopens it.
- A city that has ever been billed stays on record, with its history.
- A payment is never edited or erased. One that was a mistake is marked void, and stays in view.
- A payment is on its payer's bill and nobody else's, and says who recorded it.
- Nobody who has had a bed or a payment drops out of the books.
- Each change to a city is added to its history, which is never rewritten.

The lucky room
- It's suggested for whichever of that city's sharers has had it least.
- The suggested rooms leave no other sharer alone, and the city's screen names the same person.
- Nobody who is off tour is offered a room unless a manager has put them in one.

Choices
- Only a performer can make their own choice. A manager can't make it for them.
- Nobody's choice changes once the manager has locked that city, and a lock can't be undone.
- A city is locked with just the choices that people had made, even those who are off tour then.

Who may see and do what
- Nobody gets in without an invitation.
- Only its owner can change a name, so one person's bill is never relabeled as another's.
- Nobody can take a name that someone else has in the books, apart from an admin added by the
  server's settings, who is always called Admin at first.
- **Everyone in the company** sees the cities, their prices, each person's choice, the rooming lists
  and the line for the lucky room.
- **A performer** makes their own choices. They see their own balance, payments and roommate
  request, and nobody else's. What each guest is charged in a city is on its rooming list.
- **A company manager** invites performers, says who is touring, adds and locks cities, enters rooms,
  bills cities and records payments. They see every bill and request. They may be in the cast too.
- **An admin** is a manager who can also give out roles.

## Other rules that a user would notice
- A server holds one tour, and its money is in US dollars.
- Each person needs an address of their own. An invitation can be sent again under the same name,
  and then gives the role that's chosen this time, and puts a performer back on tour.
- A new name, in a rename or an invitation, is refused if someone else in the company has it, on
  tour or not, and even if their account is disabled. Capitals and surrounding spaces make no
  difference. Names that are already alike stay until their owners change them.
- A withdrawn invitation holds its name only while that person has a bed or a payment, even a void
  one. Once someone else has taken the name, no payment can be recorded for the first.
- A performer may also say that they don't need a bed in a city.
- Someone who hasn't answered for a city gets their usual choice, which starts as sharing.
- Choices stay open until the lock, even if the city's dates have passed. A city whose dates have
  passed can be added, to catch up on a tour that has begun.
- A city has one room price, and everyone in a room pays for all of its nights. If the price or the
  rooms change partway through, enter the city twice.
- A room holds one or two people. Only those in a room are charged, whatever they had chosen. Anyone
  who is given a bed without having asked for privacy counts as a sharer.
- Someone who was off tour at the lock isn't counted or offered a room in that city. If they come
  back, a manager can give them a bed, and the choice that they had at the lock stands.
- Someone who leaves after the lock isn't counted, listed or offered a room there, even once it's
  billed. If they come back they count again, with their locked choice. They may have slept there,
  so a manager can still put them in a room. The board marks them "Off tour", in a room or not, and
  doesn't warn that they have no bed.
- Someone whose invitation is withdrawn keeps any room that's saved, but can't be given a new bed.
- If someone leaves or comes back while an untouched offer is on the screen, it's made afresh. On
  any other open board, a leaver is taken out unless their room was saved or given by hand.
- The lucky room is only a suggestion. A manager may give it to someone else, or leave several
  sharers alone, and then all the empty beds are spread across the sharers.
- An only sharer is warned that they pay for the whole room, and it doesn't use up their lucky turn.
- A lucky turn counts as soon as that city's rooms are saved. Among those who have had equally few
  turns, the first in line has had the fewest lucky nights, then has waited longest, and then joined
  the company first. Cities whose rooms aren't saved yet may all name the same person.
- Suggested rooms pair those who asked for each other, and then those who shared in the city before.
- A request for someone who has left the tour shows as "Anyone". It still counts in a city where
  both have beds, and comes back if they do.
- "Suggest again" deals out those who are in a room. On an empty board, it goes back to those on
  tour who asked for a bed. Room numbers stay, and so do guests whose roommate doesn't change.
- Rooms that aren't saved aren't kept, so a manager is asked before they leave a changed board.
- Cents that don't divide evenly go one each to the sharers at the top of the rooming list, with
  those who have a roommate first.
- In the hotel's download, a room number that a spreadsheet would change, such as 3-12, follows a '.
- A running bill counts only the cities that a manager has billed. Others that have rooms are
  listed as not billed yet.
- A manager can correct a city's price or dates until it's billed, even after the lock.
- Stays may overlap. A manager is warned on a city's screen, and in the question before billing it,
  of each other city that shares a night with it and of how many, in check-in order. The day of
  check-out isn't a night. A city that's entered in two parts counts as two lucky turns.
- To cancel a city that has been billed, a manager reopens it and saves it with nobody in a room. It
  then costs nothing, is nobody's lucky turn and isn't under "To do", and its screen says that it's
  canceled. Saving rooms there brings it back. A city that was never billed can be deleted.
- A manager is reminded to lock a city from 14 days before check-in, and to bill it from check-out.
- Someone who leaves the tour keeps their bill and their lucky turns, and any room that's saved for
  them. Saved rooms never change by themselves.
