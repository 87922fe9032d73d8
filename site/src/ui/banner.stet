// The words along the top of the page.
import ../report { Report, Standing }

pub view Banner(news: Report, standing: Standing?) {
  <header class="banner">
    <div>
      <h1>
        "The King's Hat"
        if standing is some(current) { " " <small>{current.challenge.title}</small> }
      </h1>
      <p role="status">{news.headline}</p>
      if standing?.jam is some(words) { <p class="jam">{words}</p> }
    </div>
    <div class="tally">
      <p class="count">
        <span>
          <strong>{news.home.with_commas()}</strong>" of {news.population.with_commas()} hats home"
        </span>
        <span class="beat">"Beat {news.beats.with_commas()}"</span>
      </p>
      <progress aria-label="Hats home" value={news.home} max={news.population}></progress>
      <p class="gossip">{news.gossip}</p>
    </div>
  </header>
}
