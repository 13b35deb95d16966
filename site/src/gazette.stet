// A front page of the village's newspaper.
import ./art/scene { Scene }
import ./story { Story }
import ./strip { Sentence }

// The headline's words are red where they differ from `compared`.
pub view FrontPage(headline: Story, compared: Story, stamp: Str? = none) {
  <figure class="front-page">
    <figcaption>
      <p class="masthead">"The Gazette"</p>
      <p class="headline"><Sentence story={headline} compared={compared}/></p>
    </figcaption>
    <div class="photo"><Scene story={headline}/></div>
    if stamp is some(word) {
      <p class="stamp" class.approved={headline == compared}>{word}</p>
    }
  </figure>
}

// A story that has arrived is stamped by whether it's the one that's wanted.
pub view PrintedPage(story: Story, wanted: Story) {
  stamp = if story == wanted { "Scoop!" } else { "Misprint" }

  <FrontPage headline={story} compared={wanted} stamp={stamp}/>
}
