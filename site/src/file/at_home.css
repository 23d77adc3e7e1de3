/* A mark can shorten the draft, and the browser would then scroll back and move the boxes. So the
   page always reaches a window's height below them. */
@media screen {
  .checklist { position: relative }
  .checklist::after { content: ""; position: absolute; top: 100%; width: 1px; height: 100vh }
}
