svg {
  display: block;
  width: 100%;
  height: auto;
  border-radius: 4px;
  background: linear-gradient(#c9607a, #f59a5c 50%, #ffd27d 85%, #24121c 94%);
}
