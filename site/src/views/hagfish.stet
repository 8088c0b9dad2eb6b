import ../rules/body { Body }
import ../shapes/plane { angle_of }
import ./anatomy { Strand, girth, ribbon }
import ./ink

pub view Hagfish(body: Body, slime: Int) {
  <g class="hagfish">
    <path
      class="shadow"
      d={ink.line(body.joints.map(joint => joint.at))}
      transform="translate(5 8)"
    />
    <path
      class="slime"
      d={ink.line(body.joints.map(joint => joint.at))}
      stroke-width={21 + 2 * slime}
    />
    for i, strand in anatomy.strands(body) key i { <Flesh body={body} strand={strand}/> }
  </g>
}

view Flesh(body: Body, strand: Strand) {
  if strand.to > anatomy.fin_start {
    <path class="fin" d={ink.polygon(ribbon(body, strand, 0.0, anatomy.fin_width))}/>
  }
  <path class="edge" d={ink.polygon(ribbon(body, strand, 0.0, joint => girth(joint) + 1.6))}/>
  <path class="flank" d={ink.polygon(ribbon(body, strand, 1.0, girth))}/>
  <path
    class="back"
    d={ink.polygon(ribbon(body, strand, 3.0, joint => girth(joint) * 0.66))}
    transform="translate(-0.8 -1.3)"
  />
  <path
    class="gloss"
    d={ink.polygon(ribbon(body, strand, 6.0, anatomy.gloss_width))}
    transform="translate(-1.8 -3)"
  />
  <path class="pores" d={ink.dots(anatomy.pores(body, strand))}/>
  if strand.from == 0 { <Head body={body}/> }
}

// The head is drawn facing left. A hagfish has barbels to feel with, and only pale spots for eyes.
view Head(body: Body) {
  <g transform="translate({ink.pair(body.head())}) rotate({angle_of(body.direction_at(0)).to_degrees()})">
    <path
      class="barbels"
      d="M-10-3q-7-1-12-6M-10 3q-7 1-12 6M-8-6q-6-4-7-12M-8 6q-6 4-7 12M-4-9q-2-5 0-10M-4 9q-2 5 0 10"
    />
    <path class="edge" d="M0-12C-19-10-19 10 0 12Z"/>
    <path class="flank" d="M1-10.4C-17-9-17 9 1 10.4Z"/>
    <path class="back" d="M1-6.9C-13-6-13 6 1 6.9Z"/>
    <ellipse class="edge" cx="-11" rx="1.6" ry="2.8"/>
    <path class="eyespots" d="M0-5.5h0M0 5.5h0"/>
  </g>
}
