<svg xmlns="http://www.w3.org/2000/svg" viewBox="0 0 80 80">
  <path d="M0 0H80L0 80Z" fill="#22649b"/>
  <path d="M80 0V80H0Z" fill="#b2451e"/>
  <path transform="translate(13 13) rotate(45)" fill="#f6ecd4" d="M14-6Q38-3 62-6C68-15 82-9 76 0C82 9 68 15 62 6Q38 4 14 7C7 17-7 10-2 0C-7-10 7-16 14-6Z"/>
</svg>
