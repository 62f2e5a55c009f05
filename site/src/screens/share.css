.swap { display: grid; grid-template-columns: repeat(auto-fit, minmax(min(18rem, 100%), 1fr)); gap: 1rem }
.swap :global(.card > button) { align-self: start; justify-self: start }
