<svg xmlns="http://www.w3.org/2000/svg" viewBox="-56 -25 166 166" stroke="#3a1c33" stroke-width="3" stroke-linejoin="round">
  <path fill="#7c3558" d="M-5.2 19.3L9 33.5L-11.7 110.7L104.2 79.7L99 99L-36.2 135.2Z"/>
  <path fill="#f0764f" d="M9 33.5L-5.2 19.3L-36.2 135.2L-50.4 121.1L-14.1 -14.1L70.7 70.7L51.4 75.9Z"/>
  <path fill="#ffd98e" d="M0 0L-14.1 -14.1L5.2 -19.3L104.2 79.7L-11.7 110.7L-6.6 91.4L70.7 70.7Z"/>
</svg>
