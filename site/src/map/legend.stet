pub view Legend() {
  <ul class="legend" aria-label="Key to the map">
    <li class="front">"Front axle"</li>
    <li class="rear">"Rear wheels"</li>
    <li class="tail">"Tail"</li>
    <li class="swept">"Swept by the body"</li>
    <li class="blocker">"In its way"</li>
  </ul>
}
