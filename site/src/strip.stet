// The rumor's journey as a strip of panels: one for the fact, and one for each doorstep.
import ./art/buildings { Well }
import ./art/portraits { Portrait }
import ./art/scene { Scene }
import ./puzzle { Retelling }
import ./story { Story }
import ./villagers { Villager }
import ./wording { phrases }

table catchphrase(villager: Villager) -> Str {
  :baker      => "It's risen nicely."
  :widow      => "Other way round, dear."
  :twins      => "Bigger! No, BIGGER!"
  :postman    => "And one more for you."
  :poet       => "It scans better thus."
  :hatter     => "Properly dressed, too."
  :hermit     => "Eh? They did WHAT?"
  :matchmaker => "There's more to it…"
  :butler     => "Persons of quality, sir."
  :landlady   => "Drink was involved."
  :teacher    => "Check your figures."
  :sailor     => "Saw it off the bow!"
  :stargazer  => "Look higher!"
}

pub view Strip(fact: Story, retellings: [Retelling], children: view()) {
  <div class="strip">
    <FactPanel fact={fact}/>
    for i, retelling in retellings key i {
      <RetellingPanel retelling={retelling} number={i + 1}/>
    }
    children()
  </div>
}

pub view FactPanel(fact: Story) {
  <figure class="panel">
    <figcaption>
      <svg class="portrait ink" viewBox="-54 -58 108 112" aria-hidden="true"><Well/></svg>
      <p class="speaker"><b>"The dull fact"</b> " " <i>"Overheard at the well."</i></p>
      <p class="speech"><Sentence story={fact} compared={fact}/></p>
    </figcaption>
    <Scene story={fact}/>
  </figure>
}

pub view RetellingPanel(retelling: Retelling, number: Int) {
  teller = retelling.teller
  remark = if retelling.told == retelling.heard {
    "Quite so. Nothing to add."
  } else {
    catchphrase(teller)
  }

  <figure class="panel">
    <figcaption>
      <Portrait villager={teller}/>
      <p class="speaker"><b>"{number}. The {teller.title}"</b> " " <i>"“{remark}”"</i></p>
      <p class="speech"><Sentence story={retelling.told} compared={retelling.heard}/></p>
    </figcaption>
    <Scene story={retelling.told}/>
  </figure>
}

// The words that differ from the other story's are marked.
pub view Sentence(story: Story, compared: Story) {
  for i, phrase in phrases(story, compared) key i {
    if i > 0 { " " }
    if phrase.differs { <mark>{phrase.text}</mark> } else { {phrase.text} }
  }
}
