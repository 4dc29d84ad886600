import ./designs
import ./drawing/art
import ./drawing/camera { Camera }
import ./drawing/scene
import ./paper/model { Model }
import ./paper/pose { Pose }

var degrees = 180
live model = Model.of(designs.castle()) catch _ { Model() }
live lens = Camera.facing(:flat).lens()
live frames = Pose(@model, F64(@degrees)).frames
live looks = art.of_model(@model, :flat)

view Page() {
  <main>
    <svg class="scene" viewBox="-400 -310 800 620" role="img" aria-label="The card">
      <path class="mat" d={scene.mat_lines(@lens, 10)}/>
      <path class="shadow" d={scene.table_shadow(@frames, @lens)}/>
      for i, layer in scene.layers(@model, @frames, @looks, @lens) key i {
        <g class="panel">
          for j, fill in layer.fills key j {
            <path
              d={fill.path}
              fill="hsl({fill.paint.hue} {fill.paint.saturation}% {fill.paint.lightness}%)"
            />
          }
          <path class="shadow" d={layer.shadows}/>
          <path class="edges" d={layer.edges}/>
        </g>
      }
    </svg>
    <input type="range" aria-label="Opening" min="0" max="180" value={edit @degrees}/>
  </main>
}
