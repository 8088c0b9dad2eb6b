import ./ink { Patch }

pub view Tiles(patches: [Patch], ...g) {
  <g ...>
    for patch in patches {
      <path
        d={patch.path}
        fill="hsl({patch.stone.hue} {patch.stone.saturation}% {patch.lightness()}%)"
      />
    }
  </g>
}
