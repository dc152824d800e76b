@import "stet/look";

@palette { color: #f2b705; gray: neutral; buttons: ink }
