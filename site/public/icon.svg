<svg xmlns="http://www.w3.org/2000/svg" viewBox="-100 -103 200 200" fill="#f7b733">
  <path d="M0-96l43 25v50L0 4l-43-25v-50zM-50-10l43 25v50l-43 25-43-25V15zM50-10l43 25v50L50 90 7 65V15z"/>
</svg>
