// The line for the lucky room.
import icons { Icon }
import ../../src/luck { Standing }
import ./layout { PersonName, Shell }
import ./words

view LuckyScreen() at "/lucky" in Shell {
  live line = await Server.luck.line()

  <title>"The lucky room"</title>
  <header>
    <hgroup>
      <h1>"The lucky room"</h1>
      <p>
        "When the sharers are an odd number, one gets a room alone and pays no more than the rest."
      </p>
    </hgroup>
  </header>
  if @line.first() is some(next) {
    <div class="marquee">
      <p><Icon name={icons.star}/>"Next in line"<Icon name={icons.star}/></p>
      <h2>{next.name}</h2>
      <small>
        "If they aren't sharing in that city, it passes down the line and they keep their place."
      </small>
    </div>
  } else {
    <p class="empty">"Nobody is on tour yet."</p>
  }
  <ol class="line">
    for at, standing in @line { <Place number={at + 1} standing={standing}/> }
  </ol>
  <p class="muted">
    "The fewest turns go first. Ties go to the fewest lucky nights, then the longest wait, then whoever joined first."
  </p>
}

view Place(number: Int, standing: Standing) {
  <li>
    <span class="place">"{number}"</span>
    <PersonName name={standing.name}/>
    <span class="record">
      if standing.turns == 0 {
        nights = standing.nights.with_noun("lucky night", "lucky nights")
        <span class="muted">
          if standing.nights == 0 { "Not yet" } else { "No turn yet, {nights}" }
        </span>
      } else {
        <span class="badge gold">
          <Icon name={icons.star}/>
          "{standing.turns.with_noun("turn", "turns")}, {words.nights(standing.nights)}"
        </span>
        <small class="muted">{standing.cities.join(", ")}</small>
      }
    </span>
  </li>
}
